// Steps in the proofs of the rules, which are in the module's other files. Users rely on none of
// these directly.
part of blocklist

// Counting a network's offenders

// If each offender that counts in one map also counts in another, no network has fewer there.
proof fn matching_offenders_count_no_less(
  network: Net,
  ours: Map<Addr, Offense>,
  counts_here: fn(Offense) -> Bool,
  theirs: Map<Addr, Offense>,
  counts_there: fn(Offense) -> Bool,
) {
  require every address, offense in ours {
    if counts_here(offense) { theirs.get(address) is some(other) and counts_there(other) }
  }

  claim offenders_in(network, ours).count(member => counts_here(member.value))
    <= offenders_in(network, theirs).count(member => counts_there(member.value))

  few = offenders_in(network, ours).filter(member => counts_here(member.value))
  many = offenders_in(network, theirs).filter(member => counts_there(member.value))
  prove every member in few {
    network_of(member.key) == network
      and theirs.get(member.key) is some(other)
      and counts_there(other)
  }

  prove every address, offense in theirs {
    if network_of(address) == network and counts_there(offense) {
      many.has(MapEntry { key: address, value: offense })
    }
  }

  prove every member in few { many.any(other => other.key == member.key) }
  pigeonhole(few, member => member.key, many.map(member => member.key))
}

proof fn five_members_outlast(members: [MapEntry<Addr, Offense>], expiry: Int, day: Int) {
  require members.count(member => member.value.expiry >= expiry) >= 5
  require members.count(member => member.value.expiry > expiry) < 5
  claim (members.count(member => member.value.expiry > day) >= 5) == (day < expiry)
}

proof fn same_members_add_up_the_same(
  ours: [MapEntry<Addr, Offense>],
  theirs: [MapEntry<Addr, Offense>],
  f: fn(Offense) -> Int,
) {
  require ours.size == theirs.size, ours.all_distinct(member => member.key)
  require every member in ours {
    theirs.any(other => other.key == member.key and f(other.value) == f(member.value))
  }

  claim ours.sum(member => f(member.value)) == theirs.sum(member => f(member.value))
  decreases ours.size

  if ours.last() is some(last)
      and theirs.find_where(other => other.key == last.key and f(other.value) == f(last.value))
        is some(at) {
    same_members_add_up_the_same(ours[..ours.size - 1], theirs.without(at), f)
  }
}

// From each offender to its network

proof fn lone_culprit_is_only_offender(list: Blocklist, culprit: Addr, network: Net) {
  require is_only_accused(culprit, network, list.records.value)
  claim every address, _ in list.offenders { address == culprit or network_of(address) != network }
  claim not list.outbreaks.has(network)

  prove every address, _ in list.offenders { address == culprit or network_of(address) != network }

  members = offenders_in(network, list.offenders)
  prove every member in members { member.key == culprit }  // And a Map has each key once.
  prove if members.size > 1 { members[0].key == members[1].key }
  prove members.size <= 1
}

proof fn outbreak_lasts_until_expiry(list: Blocklist, later: Blocklist, network: Net) {
  require has_same_evidence(list, later)
  claim later.outbreaks.has(network)
    == (list.outbreaks.get(network) is some(outbreak) and later.day < outbreak.expiry)

  prove every address: Addr {
    later.offenders.has(address)
      == (list.offenders.get(address) is some(offense) and later.day < offense.expiry)
  } by {
    offender_lasts_until_expiry(list, later, address)
  }

  members = offenders_in(network, list.offenders)
  matching_offenders_count_no_less(
    network,
    list.offenders,
    offense => offense.expiry > later.day,
    later.offenders,
    _ => true,
  )
  matching_offenders_count_no_less(
    network,
    later.offenders,
    _ => true,
    list.offenders,
    offense => offense.expiry > later.day,
  )
  prove offender_count(network, later.offenders)
    == members.count(member => member.value.expiry > later.day)
  prove later.outbreaks.has(network) == (offender_count(network, later.offenders) >= 5)
  if list.outbreaks.get(network) is some(outbreak) {
    prove is_outbreak(outbreak, network, list.offenders)
    prove (members.count(member => member.value.expiry > later.day) >= 5)
      == (later.day < outbreak.expiry)
  } else {
    prove offender_count(network, list.offenders) < 5
  }
}

// If each offender that lasts past `day` in one list does in another, so does each network.
proof fn outbreak_outlasts_its_offenders(
  list: Blocklist,
  other: Blocklist,
  network: Net,
  day: Int,
) {
  require every address, offense in list.offenders {
    offense.expiry <= day or (other.offenders.get(address) is some(same) and day < same.expiry)
  }

  require list.outbreaks.get(network) is some(outbreak) and day < outbreak.expiry
  claim other.outbreaks.get(network) is some(outbreak) and day < outbreak.expiry

  ours = offenders_in(network, list.offenders)
  theirs = offenders_in(network, other.offenders)

  matching_offenders_count_no_less(
    network,
    list.offenders,
    offense => offense.expiry > day,
    other.offenders,
    offense => offense.expiry > day,
  )
  if list.outbreaks.get(network) is some(outbreak) {
    prove is_outbreak(outbreak, network, list.offenders)
    five_members_outlast(ours, outbreak.expiry, day)
  }

  if other.outbreaks.get(network) is some(outbreak) {
    prove is_outbreak(outbreak, network, other.offenders)
    five_members_outlast(theirs, outbreak.expiry, day)  // Five last past `day`, so it does too.
  }
}

spec fn have_same_offense(a: Map<Addr, Offense>, b: Map<Addr, Offense>, address: Addr) -> Bool {
  a.has(address) == b.has(address)
    and (a.get(address) is not some(one)
      or b.get(address) is not some(other)
      or without_category(one) == without_category(other))
}

proof fn same_offenders_make_same_outbreak(a: Blocklist, b: Blocklist, network: Net) {
  require every address: Addr { have_same_offense(a.offenders, b.offenders, address) }
  claim a.outbreaks.get(network) == b.outbreaks.get(network)

  ours = offenders_in(network, a.offenders)
  theirs = offenders_in(network, b.offenders)
  prove every member in ours {
    theirs.any(
      other => other.key == member.key
        and without_category(other.value) == without_category(member.value)
    )
  }

  matching_offenders_count_no_less(network, a.offenders, _ => true, b.offenders, _ => true)
  matching_offenders_count_no_less(network, b.offenders, _ => true, a.offenders, _ => true)
  same_members_add_up_the_same(ours, theirs, offense => offense.complaint_count)
  if a.outbreaks.get(network) is some(one) and b.outbreaks.get(network) is some(other) {
    prove is_outbreak(one, network, a.offenders) and is_outbreak(other, network, b.offenders)
    day = min(one.expiry, other.expiry)
    same_members_add_up_the_same(ours, theirs, offense => Int(offense.expiry > day))
    prove ours.count(member => member.value.expiry > day)
      == theirs.count(member => member.value.expiry > day)
    five_members_outlast(ours, one.expiry, day)
    five_members_outlast(theirs, other.expiry, day)
    prove one.expiry == other.expiry
  }
}

// One address in two lists

proof fn offender_lasts_until_expiry(list: Blocklist, later: Blocklist, address: Addr) {
  require has_same_evidence(list, later)
  claim later.offenders.has(address)
    == (list.offenders.get(address) is some(offense) and later.day < offense.expiry)

  history = history_of(address, list.records.value)
  delisted = delisting_of(address, list.records.value, list.day)
  prove delisting_of(address, later.records.value, later.day) == delisted
  offenses.weight_is_foreseen(history, list.day, later.day)
  offenses.delisting_only_holds_back(history, delisted, list.day)
  offenses.delisting_only_holds_back(history, delisted, later.day)
  if delisted is some(date) {
    offenses.relapse_needs_a_complaint(history, date, list.day, later.day)
  }
}

proof fn later_offender_was_foreseen(list: Blocklist, later: Blocklist, address: Addr) {
  require has_same_complaints(list, later), later.offenders.has(address)
  claim list.offenders.get(address) is some(offense) and later.day < offense.expiry

  history = history_of(address, list.records.value)
  first = delisting_of(address, list.records.value, list.day)
  second = delisting_of(address, later.records.value, later.day)
  offenses.weight_is_foreseen(history, list.day, later.day)
  offenses.delisting_only_holds_back(history, first, list.day)
  offenses.delisting_only_holds_back(history, second, later.day)
  if first is some(earlier) and second is some(date) {
    offenses.later_delisting_forgives_more(history, earlier, date, later.day)
    offenses.relapse_needs_a_complaint(history, earlier, list.day, later.day)
  }
}

proof fn future_complaints_change_no_offense(known: Blocklist, all: Blocklist, address: Addr) {
  require is_known_part_of(known, all)
  claim have_same_offense(known.offenders, all.offenders, address)

  filters_commute(all.records.complaints.values(), complaint => complaint.day <= all.day, address)
  offenses.future_complaints_are_ignored(
    history_of(address, all.records.value),
    history_of(address, known.records.value),
    delisting_of(address, all.records.value, all.day),
    all.day,
  )
}

proof fn delistings_add_no_offender(list: Blocklist, plain: Blocklist, address: Addr) {
  require differ_only_in_delistings(list, plain), plain.records.delistings.size == 0
  claim if list.offenders.get(address) is some(offense) {
    plain.offenders.get(address) is some(other) and other.expiry == offense.expiry
  }

  prove delisting_of(address, plain.records.value, plain.day) is none
}

proof fn idle_delistings_change_no_offense(list: Blocklist, other: Blocklist, address: Addr) {
  require differ_only_in_idle_delistings(list, other)
  claim have_same_offense(list.offenders, other.offenders, address)

  history = history_of(address, list.records.value)
  ours = delisting_of(address, list.records.value, list.day)
  theirs = delisting_of(address, other.records.value, list.day)
  prove if ours is some(date) and list.day < date + 84 { theirs == ours }
  prove if theirs is some(date) and list.day < date + 84 { theirs == ours }
  offenses.delisting_only_holds_back(history, ours, list.day)
  offenses.delisting_only_holds_back(history, theirs, list.day)
}

proof fn filters_commute(all: [Complaint], is_kept: fn(Complaint) -> Bool, address: Addr) {
  claim all.filter(is_kept).filter(complaint => complaint.address == address)
    == all.filter(complaint => complaint.address == address).filter(is_kept)
}

// The limits on a listing's numbers

proof fn counts_are_in_range(offenders: Map<Addr, Offense>, records: Records, day: Day) {
  require are_offenders(offenders, records, day)
  claim are_counts_in_range(offenders)

  all = records.complaints.values()

  histories_are_apart(offenders.entry_list(), all)
}

proof fn histories_are_apart(members: [MapEntry<Addr, Offense>], all: [Complaint]) {
  require members.all_distinct(member => member.key)
  require every member in members {
    member.value.complaint_count <= all.count(complaint => complaint.address == member.key)
  }

  claim members.sum(member => member.value.complaint_count)
    <= all.count(complaint => members.any(member => member.key == complaint.address))
  decreases members.size

  if members.last() is some(last) {
    others = members[..members.size - 1]
    histories_are_apart(others, all)
  }
}

proof fn evidence_is_in_range(list: Blocklist, address: Addr) {
  claim if list.offenders.get(address) is some(offense) { is_offense_in_range(offense) }
  claim if list.outbreaks.get(network_of(address)) is some(outbreak) {
    is_outbreak_in_range(outbreak)
  }

  prove list.records.complaints.values().size < 1 << 32
  prove every offender, offense in list.offenders { is_offense_in_range(offense) } by {
    offenses.offense_is_bounded(offense, history_of(offender, list.records.value), list.day)
  }

  counts_are_in_range(list.offenders, list.records.value, list.day)
  if list.outbreaks.get(network_of(address)) is some(outbreak) {
    members = offenders_in(network_of(address), list.offenders)
    prove is_outbreak(outbreak, network_of(address), list.offenders)
    prove every member in members { is_offense_in_range(member.value) }
    prove 0 <= outbreak.complaint_count < 1 << 32
    prove members.any(member => member.value.expiry >= outbreak.expiry)
    prove members.any(member => member.value.expiry <= outbreak.expiry)
  }
}
