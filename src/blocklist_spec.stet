// The rules that compare one blocklist with another, and the limits on a listing's numbers.
part of blocklist

// The first day on which neither reason for a listing is left.
pub spec fn expiry_of(listing: Listing) -> Int? {
  match listing {
    :test_entry => none
    :offender(offense, none) => offense.expiry
    :offender(offense, some(outbreak)) => max(offense.expiry, outbreak.expiry)
    :neighbor(outbreak) => outbreak.expiry
  }
}

// Every form of an IPv4 address has the same listing, or none.
pub proof fn forms_share_a_listing(list: Blocklist, ipv4: u32, form: Addr) {
  require forms.is_form_of(form, ipv4)
  claim list.look_up(form) == list.look_up(:v4(ipv4))
}

// `later` is made from the same file, in which no complaint is dated between the two days.
spec fn has_same_complaints(list: Blocklist, later: Blocklist) -> Bool {
  identical(later.records, list.records)
    and list.day <= later.day
    and every complaint in list.records.complaints.values() {
      not (list.day < complaint.day <= later.day)
    }
}

// Nor is any delisting.
spec fn has_same_evidence(list: Blocklist, later: Blocklist) -> Bool {
  has_same_complaints(list, later)
    and every delisting in list.records.delistings { not (list.day < delisting.day <= later.day) }
}

// A sender is listed on every day before its expiry, and on none from then on.
pub proof fn listing_ends_at_expiry(list: Blocklist, later: Blocklist, sender: Addr) {
  require has_same_evidence(list, later)
  claim (later.look_up(sender) is not none)
    == (list.look_up(sender) is some(listing)
      and (expiry_of(listing) is not some(expiry) or later.day < expiry))

  offender_lasts_until_expiry(list, later, canonical(sender))
  outbreak_lasts_until_expiry(list, later, network_of(canonical(sender)))
}

proof fn offender_lasts_until_expiry(list: Blocklist, later: Blocklist, address: Addr) {
  require has_same_evidence(list, later)
  claim later.offenders.has(address)
    == (list.offenders.get(address) is some(offense) and later.day < offense.expiry)

  history = history_of(address, list.records.value)
  delisted = delisting_of(address, list.records.value, list.day)
  prove delisting_of(address, later.records.value, later.day) == delisted
  offenses.weight_is_foreseen(history, list.day, later.day)
  offenses.delisting_only_holds_back(history, delisted, list.day)
  offenses.delisting_only_holds_back(history, delisted, later.day)
  if delisted is some(date) {
    offenses.relapse_needs_a_complaint(history, date, list.day, later.day)
  }
}

proof fn outbreak_lasts_until_expiry(list: Blocklist, later: Blocklist, network: Net) {
  require has_same_evidence(list, later)
  claim later.outbreaks.has(network)
    == (list.outbreaks.get(network) is some(outbreak) and later.day < outbreak.expiry)

  prove every address: Addr {
    later.offenders.has(address)
      == (list.offenders.get(address) is some(offense) and later.day < offense.expiry)
  } by {
    offender_lasts_until_expiry(list, later, address)
  }

  members = offenders_in(network, list.offenders)
  matching_offenders_count_no_less(
    network,
    list.offenders,
    offense => offense.expiry > later.day,
    later.offenders,
    _ => true,
  )
  matching_offenders_count_no_less(
    network,
    later.offenders,
    _ => true,
    list.offenders,
    offense => offense.expiry > later.day,
  )
  prove offender_count(network, later.offenders)
    == members.count(member => member.value.expiry > later.day)
  prove later.outbreaks.has(network) == (offender_count(network, later.offenders) >= 5)
  if list.outbreaks.get(network) is some(outbreak) {
    prove is_outbreak(outbreak, network, list.offenders)
    prove (members.count(member => member.value.expiry > later.day) >= 5)
      == (later.day < outbreak.expiry)
  } else {
    prove offender_count(network, list.offenders) < 5
  }
}

// Nobody but the test entry is listed for complaints that are 84 days old.
pub proof fn old_complaints_list_nobody(list: Blocklist, sender: Addr) {
  require every complaint in list.records.complaints.values() {
    network_of(complaint.address) != network_of(canonical(sender)) or complaint.day + 84 <= list.day
  }

  claim list.look_up(sender) is none | some(:test_entry)

  prove every address, _ in list.offenders {
    network_of(address) != network_of(canonical(sender))
  } by {
    offenses.weight_needs_recent_complaint(
      history_of(address, list.records.value),
      list.day,
      list.day,
    )
  }

  prove offender_count(network_of(canonical(sender)), list.offenders) == 0
}

// On every day that some of the complaints would list a sender, all of them together do. So a
// repeat offender is never let off sooner than if its earlier complaints weren't there.
pub proof fn repeat_offender_is_never_let_off_sooner(
  first: Blocklist,
  repeat: Blocklist,
  is_kept: fn(Complaint) -> Bool,
  sender: Addr,
) {
  require first.day == repeat.day, identical(first.records.exemptions, repeat.records.exemptions)
  require identical(first.records.delistings, repeat.records.delistings)
  require first.records.complaints.values() == repeat.records.complaints.values().filter(is_kept)
  claim if first.look_up(sender) is not none { repeat.look_up(sender) is not none }

  prove every address, _ in first.offenders { repeat.offenders.has(address) } by {
    filters_commute(repeat.records.complaints.values(), is_kept, address)
    offenses.fewer_never_list_more(
      history_of(address, repeat.records.value),
      is_kept,
      delisting_of(address, repeat.records.value, first.day),
      first.day,
    )
  }

  network = network_of(canonical(sender))
  matching_offenders_count_no_less(network, first.offenders, _ => true, repeat.offenders, _ => true)
}

// If each offender that counts in one map also counts in another, no network has fewer there.
proof fn matching_offenders_count_no_less(
  network: Net,
  ours: Map<Addr, Offense>,
  counts_here: fn(Offense) -> Bool,
  theirs: Map<Addr, Offense>,
  counts_there: fn(Offense) -> Bool,
) {
  require every address, offense in ours {
    if counts_here(offense) { theirs.get(address) is some(other) and counts_there(other) }
  }

  claim offenders_in(network, ours).count(member => counts_here(member.value))
    <= offenders_in(network, theirs).count(member => counts_there(member.value))

  few = offenders_in(network, ours).filter(member => counts_here(member.value))
  many = offenders_in(network, theirs).filter(member => counts_there(member.value))
  prove every member in few {
    network_of(member.key) == network
      and theirs.get(member.key) is some(other)
      and counts_there(other)
  }

  prove every address, offense in theirs {
    if network_of(address) == network and counts_there(offense) {
      many.has(MapEntry { key: address, value: offense })
    }
  }

  prove every member in few { many.any(other => other.key == member.key) }
  pigeonhole(few, member => member.key, many.map(member => member.key))
}

spec fn without_category(offense: Offense) -> (Int, Int, Int, Day?) {
  (offense.complaint_count, offense.weight, offense.expiry, offense.relapse)
}

spec fn differ_at_most_in_category(a: Listing?, b: Listing?) -> Bool {
  match (a, b) {
    (some(:offender(one, its_network)), some(:offender(other, network))) =>
      without_category(one) == without_category(other) and its_network == network
    else => a == b
  }
}

// Taking out the complaints that are dated in the future changes no listing, count, weight or
// expiry.
pub proof fn future_complaints_change_nothing(known: Blocklist, all: Blocklist, sender: Addr) {
  require is_known_part_of(known, all)
  claim differ_at_most_in_category(known.look_up(sender), all.look_up(sender))

  prove every address: Addr { have_same_offense(known.offenders, all.offenders, address) } by {
    future_complaints_change_no_offense(known, all, address)
  }

  network = network_of(canonical(sender))
  same_offenders_make_same_outbreak(known, all, network)
}

spec fn is_known_part_of(known: Blocklist, all: Blocklist) -> Bool {
  known.day == all.day
    and identical(known.records.exemptions, all.records.exemptions)
    and identical(known.records.delistings, all.records.delistings)
    and known.records.complaints.values()
      == all.records.complaints.values().filter(complaint => complaint.day <= all.day)
}

spec fn have_same_offense(a: Map<Addr, Offense>, b: Map<Addr, Offense>, address: Addr) -> Bool {
  a.has(address) == b.has(address)
    and (a.get(address) is not some(one)
      or b.get(address) is not some(other)
      or without_category(one) == without_category(other))
}

proof fn future_complaints_change_no_offense(known: Blocklist, all: Blocklist, address: Addr) {
  require is_known_part_of(known, all)
  claim have_same_offense(known.offenders, all.offenders, address)

  filters_commute(all.records.complaints.values(), complaint => complaint.day <= all.day, address)
  offenses.future_complaints_are_ignored(
    history_of(address, all.records.value),
    history_of(address, known.records.value),
    delisting_of(address, all.records.value, all.day),
    all.day,
  )
}

proof fn same_offenders_make_same_outbreak(a: Blocklist, b: Blocklist, network: Net) {
  require every address: Addr { have_same_offense(a.offenders, b.offenders, address) }
  claim a.outbreaks.get(network) == b.outbreaks.get(network)

  ours = offenders_in(network, a.offenders)
  theirs = offenders_in(network, b.offenders)
  prove every member in ours {
    theirs.any(
      other => other.key == member.key
        and without_category(other.value) == without_category(member.value)
    )
  }

  matching_offenders_count_no_less(network, a.offenders, _ => true, b.offenders, _ => true)
  matching_offenders_count_no_less(network, b.offenders, _ => true, a.offenders, _ => true)
  same_members_add_up_the_same(ours, theirs, offense => offense.complaint_count)
  if a.outbreaks.get(network) is some(one) and b.outbreaks.get(network) is some(other) {
    prove is_outbreak(one, network, a.offenders) and is_outbreak(other, network, b.offenders)
    day = min(one.expiry, other.expiry)
    same_members_add_up_the_same(ours, theirs, offense => Int(offense.expiry > day))
    prove ours.count(member => member.value.expiry > day)
      == theirs.count(member => member.value.expiry > day)
    five_members_outlast(ours, one.expiry, day)
    five_members_outlast(theirs, other.expiry, day)
    prove one.expiry == other.expiry
  }
}

proof fn five_members_outlast(members: [MapEntry<Addr, Offense>], expiry: Int, day: Int) {
  require members.count(member => member.value.expiry >= expiry) >= 5
  require members.count(member => member.value.expiry > expiry) < 5
  claim (members.count(member => member.value.expiry > day) >= 5) == (day < expiry)
}

proof fn same_members_add_up_the_same(
  ours: [MapEntry<Addr, Offense>],
  theirs: [MapEntry<Addr, Offense>],
  f: fn(Offense) -> Int,
) {
  require ours.size == theirs.size, ours.all_distinct(member => member.key)
  require every member in ours {
    theirs.any(other => other.key == member.key and f(other.value) == f(member.value))
  }

  claim ours.sum(member => f(member.value)) == theirs.sum(member => f(member.value))
  decreases ours.size

  if ours.last() is some(last)
      and theirs.find_where(other => other.key == last.key and f(other.value) == f(last.value))
        is some(at) {
    same_members_add_up_the_same(ours[..ours.size - 1], theirs.without(at), f)
  }
}

proof fn filters_commute(all: [Complaint], is_kept: fn(Complaint) -> Bool, address: Addr) {
  claim all.filter(is_kept).filter(complaint => complaint.address == address)
    == all.filter(complaint => complaint.address == address).filter(is_kept)
}

// A Map holds fewer than 2^32 complaints, and no two offenders share one.
spec fn are_counts_in_range(offenders: Map<Addr, Offense>) -> Bool {
  (every _, offense in offenders { offense.complaint_count >= 0 })
    and offenders.entry_list().sum(member => member.value.complaint_count) < 1 << 32
}

proof fn counts_are_in_range(offenders: Map<Addr, Offense>, records: Records, day: Day) {
  require are_offenders(offenders, records, day)
  claim are_counts_in_range(offenders)

  all = records.complaints.values()

  histories_are_apart(offenders.entry_list(), all)
}

proof fn histories_are_apart(members: [MapEntry<Addr, Offense>], all: [Complaint]) {
  require members.all_distinct(member => member.key)
  require every member in members {
    member.value.complaint_count <= all.count(complaint => complaint.address == member.key)
  }

  claim members.sum(member => member.value.complaint_count)
    <= all.count(complaint => members.any(member => member.key == complaint.address))
  decreases members.size

  if members.last() is some(last) {
    others = members[..members.size - 1]
    histories_are_apart(others, all)
  }
}

// These limits keep an explanation short enough for a datagram.
pub spec fn is_in_range(listing: Listing) -> Bool {
  (listing is not :offender(offense, _) or is_offense_in_range(offense))
    and (listing is not :offender(_, some(outbreak)) | :neighbor(outbreak)
      or is_outbreak_in_range(outbreak))
}

pub spec fn is_offense_in_range(offense: Offense) -> Bool {
  0 <= offense.complaint_count < 1 << 32
    and 0 <= offense.weight < 2000 << 32
    and Day.of(offense.expiry) is not none
}

pub spec fn is_outbreak_in_range(outbreak: Outbreak) -> Bool {
  0 <= outbreak.complaint_count < 1 << 32
    and 0 <= outbreak.offender_count < 1 << 32
    and Day.of(outbreak.expiry) is not none
    and outbreak.network == network_of(outbreak.network.first)
}

proof fn evidence_is_in_range(list: Blocklist, address: Addr) {
  claim if list.offenders.get(address) is some(offense) { is_offense_in_range(offense) }
  claim if list.outbreaks.get(network_of(address)) is some(outbreak) {
    is_outbreak_in_range(outbreak)
  }

  prove list.records.complaints.values().size < 1 << 32
  prove every offender, offense in list.offenders { is_offense_in_range(offense) } by {
    offenses.offense_is_bounded(offense, history_of(offender, list.records.value), list.day)
  }

  counts_are_in_range(list.offenders, list.records.value, list.day)
  if list.outbreaks.get(network_of(address)) is some(outbreak) {
    members = offenders_in(network_of(address), list.offenders)
    prove is_outbreak(outbreak, network_of(address), list.offenders)
    prove every member in members { is_offense_in_range(member.value) }
    prove 0 <= outbreak.complaint_count < 1 << 32
    prove members.any(member => member.value.expiry >= outbreak.expiry)
    prove members.any(member => member.value.expiry <= outbreak.expiry)
  }
}
