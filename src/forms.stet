// An IPv4 sender's address can be written in three forms, which all stand for the one sender.
import addr { Addr, Net }

// The first 64 bits of 64:ff9b::/96 (RFC 6052).
const nat64_high_bits: u64 = 0x0064_ff9b_0000_0000

// An IPv4 address is the last 32 bits of each of its IPv6 forms.
const form_prefix_length = 96

// The forms are 192.0.2.1, the mapped ::ffff:192.0.2.1, and 64:ff9b::192.0.2.1 for NAT64.
pub spec fn is_form_of(address: Addr, ipv4: u32) -> Bool {
  match address {
    :v4(bits) => bits == ipv4
    :v6(0, low) => low == 0xffff_0000_0000 + ipv4
    :v6(0x0064_ff9b_0000_0000, low) => low == ipv4
    else => false
  }
}

// Returns the form in which an address is stored and compared.
pub fn canonical(address: Addr) -> Addr {
  claim every ipv4: u32 { (result == :v4(ipv4)) == is_form_of(address, ipv4) }
  claim result is :v4(_) or result == address

  // `Addr.destination` won't do here, since it converts 6to4 addresses too.
  if address is :v6(high, low) and high == nat64_high_bits and u32.of(low) is some(ipv4) {
    return :v4(ipv4)
  }

  address.unmapped()
}

// A network includes an IPv4 sender if it holds one of the sender's forms, unless it's an IPv6
// network that's wider than a /96. `Net.contains` already says that of the first two forms.
pub spec fn includes(network: Net, address: Addr) -> Bool {
  network.contains(canonical(address))
    or (canonical(address) is :v4(ipv4)
      and network.prefix_length >= 96
      and network.contains_exact(:v6(0x0064_ff9b_0000_0000, ipv4)))
}

// Returns the IPv4 network that one such as 64:ff9b::192.0.2.0/120 stands for, or else the same
// network. 64:ff9b::/64 starts at a form of 0.0.0.0, but is too wide to stand for one.
pub fn canonical_network(network: Net) -> Net {
  claim never panics

  first = canonical(network.first)
  if first == network.first or network.prefix_length < form_prefix_length { return network }
  Net.new(first, network.prefix_length - form_prefix_length)
    else panic("an IPv6 prefix has at most 128 bits")
}

// Exemptions and delistings are found by clearing an address's last bits.
pub proof fn masking_finds_what_is_included(network: Net, address: Addr) {
  require addr.is_network_start(network.first, network.prefix_length)

  spec plain = canonical_network(network)
  claim includes(network, address) == (Net.new(canonical(address), plain.prefix_length) == plain)

  canonical_forms_compare_exactly(network, address)
}

pub proof fn canonical_forms_compare_exactly(network: Net, address: Addr) {
  require addr.is_network_start(network.first, network.prefix_length)
  claim includes(network, address) == canonical_network(network).contains_exact(canonical(address))

  length = network.prefix_length
  plain = canonical_network(network)
  if canonical(network.first) is :v4(first) and network.first is :v6(high, low) and length >= 96 {
    last_bits_start_a_network(high, low, first, length)
    prove plain.first == :v4(first) and plain.prefix_length == length - 96
    prove plain.contains_exact(canonical(address))
      == addr.shares_prefix(:v4(first), length - 96, canonical(address))
  } else {
    prove plain == network
  }

  if network.first is :v6(high, low) and length >= 96 and canonical(address) is :v4(ipv4) {
    nat64_prefixes_match(high, low, length, ipv4)
  }
}

proof fn last_bits_start_a_network(high: u64, low: u64, ipv4: u32, length: Int) {
  require 96 <= length <= 128, is_form_of(:v6(high, low), ipv4), ip_begins(high, low, length)
  claim ip_begins(0, u64(ipv4), length)
}

proof fn nat64_prefixes_match(high: u64, low: u64, length: Int, ipv4: u32) {
  require 96 <= length <= 128
  claim ip_within(high, low, 0x0064_ff9b_0000_0000, u64(ipv4), length)
    == (high == 0x0064_ff9b_0000_0000 and low < 1 << 32 and ip_within(0, low, 0, u64(ipv4), length))
}
