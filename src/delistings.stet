// The second chances that senders are given, once they've been cleaned up.
import addr { Addr, Net }
import ./complaints { Day }
import ./forms { canonical }

// `network` is in its canonical form, so that two ways to write one delisting are equal.
pub data Delisting { day: Day, network: Net }

pub spec fn Delisting.covers(self, address: Addr) -> Bool {
  Net.new(canonical(address), @network.prefix_length) == @network
}

// Of the delistings that cover the address and are dated today or earlier, this is the latest date.
pub spec fn is_latest(found: Day?, address: Addr, all: Set<Delisting>, today: Day) -> Bool {
  (found is not some(day)
      or day <= today and any each in all { each.day == day and each.covers(address) })
    and every each in all {
      if each.day <= today and each.covers(address) { found is some(day) and each.day <= day }
    }
}

// The date of the delisting that applies to an address today, if one does.
pub spec fn delisted_on(address: Addr, all: Set<Delisting>, today: Day) -> Day? {
  opaque

  claim is_latest(result, address, all, today)

  all.keys().filter(each => each.day <= today and each.covers(address)).map(each => each.day).max()
}

// Each network's latest delisting, as of one day. A search tries each prefix length that's in use,
// however many networks and dates there are.
pub type InForce { days: Map<Net, Day>, prefix_lengths: List<Int> }
  claim every network, _ in @days { @prefix_lengths.has(network.prefix_length) }

pub fn InForce.new(all: Set<Delisting>, today: Day) -> InForce {
  claim every address: Addr { result.date_for(address) == delisted_on(address, all, today) }

  var days = Map<Net, Day>(), prefix_lengths = List<Int>()
  for delisting in all {
    invariant every network, day in days {
      day <= today
        and all.has(Delisting { day, network })
        and prefix_lengths.has(network.prefix_length)
    }

    invariant every each in all {
      _rest.has(each)
        or each.day > today
        or (days.get(each.network) is some(day) and each.day <= day)
    }

    Delisting { day, network } = delisting
    if day > today { continue }
    days[network] = max(day, days.get(network) else day)
    _ = prefix_lengths.push_unique(network.prefix_length)
  }

  InForce { days, prefix_lengths }
}

// The latest date wins, however narrow or wide its network is.
pub fn InForce.date_for(self, address: Addr) -> Day? {
  claim if result is some(latest) {
    any network, day in @days { Delisting { day, network }.covers(address) and day == latest }
  }

  claim every network, day in @days {
    if Delisting { day, network }.covers(address) { result is some(latest) and day <= latest }
  }

  var latest: Day? = none
  for at, length in @prefix_lengths {
    invariant every network, day in @days {
      if Delisting { day, network }.covers(address)
          and @prefix_lengths[..at].has(network.prefix_length) {
        latest is some(so_far) and day <= so_far
      }
    }

    if Net.new(canonical(address), length) is some(network) and @days.get(network) is some(day) {
      latest = max(day, latest else day)
    }
  }

  latest
}
