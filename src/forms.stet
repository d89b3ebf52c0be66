// An IPv4 sender's address can be written in three forms, which all stand for the one sender.
import addr { Addr, Net }

// The forms are 192.0.2.1, the mapped ::ffff:192.0.2.1, and 64:ff9b::192.0.2.1 for NAT64.
pub spec fn is_form_of(address: Addr, ipv4: u32) -> Bool {
  match address {
    :v4(bits) => bits == ipv4
    :v6(0, low) => low == 0xffff_0000_0000 + ipv4
    :v6(0x0064_ff9b_0000_0000, low) => low == ipv4
    else => false
  }
}

// Returns the form in which an address is stored and compared.
pub fn canonical(address: Addr) -> Addr {
  claim every ipv4: u32 { (result == :v4(ipv4)) == is_form_of(address, ipv4) }
  claim result is :v4(_) or result == address

  address.unmapped()
}

// A network includes an IPv4 sender if it holds one of the sender's forms, unless it's an IPv6
// network that's wider than a /96. `Net.contains` already says that of the first two forms.
pub spec fn includes(network: Net, address: Addr) -> Bool {
  network.contains(canonical(address))
    or (canonical(address) is :v4(ipv4)
      and network.prefix_length >= 96
      and network.contains_exact(:v6(0x0064_ff9b_0000_0000, ipv4)))
}
