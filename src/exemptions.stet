// The addresses and networks that must never be listed.
import addr { Addr, Net }
import ./forms { canonical, canonical_network, includes }

// A search tries each prefix length that's in use, however many networks there are.
pub type Exemptions { networks: Set<Net>, prefix_lengths: List<Int> }
  claim every network in @networks { @prefix_lengths.has(network.prefix_length) }

pub fn Exemptions.new() -> Exemptions {
  claim every address: Addr { not result.covers(address) }

  Exemptions { networks: Set(), prefix_lengths: [] }
}

pub fn Exemptions.add(edit self, network: Net) {
  proved require addr.is_network_start(network.first, network.prefix_length)
  claim every address: Addr {
    @covers(address) == (includes(network, address) or (old self).covers(address))
  }

  plain = canonical_network(network)
  prove every address: Addr {
    includes(network, address) == (Net.new(canonical(address), plain.prefix_length) == plain)
  } by {
    forms.masking_finds_what_is_included(network, address)
  }

  _ = @prefix_lengths.push_unique(plain.prefix_length)
  @networks.add(plain)
}

pub fn Exemptions.covers(self, address: Addr) -> Bool {
  @prefix_lengths.any(length => {
    Net.new(canonical(address), length) is some(network) and @networks.has(network)
  })
}
