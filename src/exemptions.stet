// The addresses and networks that must never be listed.
import addr { Addr, Net }
import ./forms { canonical, includes }

// An IPv4 address is the last 32 bits of its IPv6 form, ::ffff:192.0.2.1.
const mapped_prefix_length = 96

// A search tries each prefix length that's in use, however many networks there are.
pub type Exemptions { networks: Set<Net>, prefix_lengths: List<Int> }
  claim every network in @networks { @prefix_lengths.has(network.prefix_length) }

pub fn Exemptions.new() -> Exemptions {
  claim every address: Addr { not result.covers(address) }

  Exemptions { networks: Set(), prefix_lengths: [] }
}

pub fn Exemptions.add(edit self, network: Net) {
  proved require addr.is_network_start(network.first, network.prefix_length)
  claim every address: Addr {
    @covers(address) == (includes(network, address) or (old self).covers(address))
  }

  plain = unmapped(network)
  prove every address: Addr {
    includes(network, address) == (Net.new(canonical(address), plain.prefix_length) == plain)
  } by {
    masking_finds_network(network, plain, address)
    masking_finds_no_more(network, plain, address)
  }

  _ = @prefix_lengths.push_unique(plain.prefix_length)
  @networks.add(plain)
}

pub fn Exemptions.covers(self, address: Addr) -> Bool {
  @prefix_lengths.any(length => {
    Net.new(canonical(address), length) is some(network) and @networks.has(network)
  })
}

// Returns the IPv4 network that a network such as ::ffff:192.0.2.0/120 stands for.
fn unmapped(network: Net) -> Net {
  proved require addr.is_network_start(network.first, network.prefix_length)
  claim never panics

  first = network.first.unmapped()
  if first == network.first { return network }
  Net.new(first, network.prefix_length - mapped_prefix_length)
    else panic("a network has no bits set after its prefix")
}

// `covers` finds a network by clearing an address's last bits.
proof fn masking_finds_network(network: Net, plain: Net, address: Addr) {
  require addr.is_network_start(network.first, network.prefix_length)
  require plain == unmapped(network)
  claim if includes(network, address) { Net.new(canonical(address), plain.prefix_length) == plain }
}

// That never finds a network that the address is outside.
proof fn masking_finds_no_more(network: Net, plain: Net, address: Addr) {
  require addr.is_network_start(network.first, network.prefix_length)
  require plain == unmapped(network)
  claim if Net.new(canonical(address), plain.prefix_length) == plain { includes(network, address) }

  if Net.new(canonical(address), plain.prefix_length) is some(found) and found == plain {
    prove addr.shares_prefix(canonical(address), plain.prefix_length, plain.first)
    prove addr.shares_prefix(plain.first, plain.prefix_length, canonical(address))
    prove addr.net_contains(network, address)
  }
}
