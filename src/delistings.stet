// The second chances that senders are given, once they've been cleaned up.
import addr { Addr, Net }
import ./complaints { Day }
import ./forms { canonical }

// `network` is in its canonical form, so that two ways to write one delisting are equal.
pub data Delisting { day: Day, network: Net }

pub spec fn Delisting.covers(self, address: Addr) -> Bool {
  Net.new(canonical(address), @network.prefix_length) == @network
}

// The date of the delisting that applies to an address today, if one does.
pub spec fn delisted_on(address: Addr, all: Set<Delisting>, today: Day) -> Day? {
  all.keys().filter(each => each.day <= today and each.covers(address)).map(each => each.day).max()
}

// Each network's latest delisting, as of one day. A search tries each prefix length that's in use,
// however many networks and dates there are.
pub type InForce { days: Map<Net, Day>, prefix_lengths: List<Int> }

pub fn InForce.new(all: Set<Delisting>, today: Day) -> InForce {
  claim every address: Addr { result.date_for(address) == delisted_on(address, all, today) }

  var days = Map<Net, Day>(), prefix_lengths = List<Int>()
  for delisting in all {
    Delisting { day, network } = delisting
    if day > today { continue }
    days[network] = max(day, days.get(network) else day)
    _ = prefix_lengths.push_unique(network.prefix_length)
  }

  InForce { days, prefix_lengths }
}

// The latest date wins, however narrow or wide its network is.
pub fn InForce.date_for(self, address: Addr) -> Day? {
  var latest: Day? = none
  for length in @prefix_lengths {
    if Net.new(canonical(address), length) is some(network) and @days.get(network) is some(day) {
      latest = max(day, latest else day)
    }
  }

  latest
}
