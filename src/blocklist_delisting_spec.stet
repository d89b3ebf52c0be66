// What a delisting must never do to a blocklist.
part of blocklist

// It doesn't matter whether a later delisting has taken this one's place.
spec fn is_delisted(sender: Addr, delisting: delistings.Delisting, list: Blocklist) -> Bool {
  list.records.delistings.has(delisting) and delisting.day <= list.day and delisting.covers(sender)
}

// A delisted sender isn't listed for its own complaints, or counted against its network, until its
// later complaints have been enough to list it by themselves.
pub proof fn delisted_sender_is_let_off(
  list: Blocklist,
  sender: Addr,
  delisting: delistings.Delisting,
) {
  spec history = history_of(canonical(sender), list.records.value)

  require is_delisted(sender, delisting, list)
  require not offenses.has_relapsed(history, delisting.day, list.day)

  claim list.look_up(sender) is not some(:offender(_, _))
  claim not list.offenders.has(canonical(sender))

  delisted = delisting_of(canonical(sender), list.records.value, list.day)
  offenses.delisting_only_holds_back(history, delisted, list.day)
  if delisted is some(date) {
    offenses.later_delisting_forgives_more(history, delisting.day, date, list.day)
  }
}

// So no number of old complaints can hurt a sender that has drawn none since.
pub proof fn clean_sender_is_let_off(
  list: Blocklist,
  sender: Addr,
  delisting: delistings.Delisting,
) {
  require is_delisted(sender, delisting, list)
  require every complaint in list.records.complaints.values() {
    complaint.address != canonical(sender) or complaint.day <= delisting.day
  }

  claim list.look_up(sender) is not some(:offender(_, _))
  claim not list.offenders.has(canonical(sender))

  offenses.clean_sender_never_relapses(
    history_of(canonical(sender), list.records.value),
    delisting.day,
    list.day,
  )
  delisted_sender_is_let_off(list, sender, delisting)
}

// A sender is listed whenever the complaints since its delisting weigh enough. That includes every
// day on which they would list a sender that had no others.
pub proof fn new_abuse_is_never_hidden(list: Blocklist, sender: Addr, delisted: Day) {
  spec history = history_of(canonical(sender), list.records.value)
  spec later = history.filter(complaint => complaint.day > delisted)

  require delisting_of(canonical(sender), list.records.value, list.day) == delisted
  require offenses.weight_after(history, delisted, list.day) >= 1000
    or offenses.weight_of(later, list.day, list.day) >= 1000

  claim (list.look_up(sender) is none)
    == (list.records.exemptions.covers(sender) or canonical(sender) == :v4(0x7f00_0001))

  offenses.later_complaints_weigh_no_less(history, delisted, list.day)
  offenses.delisting_only_holds_back(history, delisted, list.day)
}

spec fn differ_only_in_delistings(list: Blocklist, other: Blocklist) -> Bool {
  list.day == other.day
    and identical(list.records.complaints, other.records.complaints)
    and identical(list.records.exemptions, other.records.exemptions)
}

// Whoever is listed would be without the delistings too, and for at least as long.
pub proof fn delistings_never_list_anyone(list: Blocklist, plain: Blocklist, sender: Addr) {
  require differ_only_in_delistings(list, plain), plain.records.delistings.size == 0
  claim if list.look_up(sender) is some(listing) {
    plain.look_up(sender) is some(longer)
      and (expiry_of(listing) else 0) <= (expiry_of(longer) else 0)
  }

  prove every address, offense in list.offenders {
    plain.offenders.get(address) is some(other) and other.expiry == offense.expiry
  } by {
    delistings_add_no_offender(list, plain, address)
  }

  network = network_of(canonical(sender))
  if list.outbreaks.get(network) is some(outbreak) {
    outbreak_outlasts_its_offenders(list, plain, network, outbreak.expiry - 1)
  }
}

proof fn delistings_add_no_offender(list: Blocklist, plain: Blocklist, address: Addr) {
  require differ_only_in_delistings(list, plain), plain.records.delistings.size == 0
  claim if list.offenders.get(address) is some(offense) {
    plain.offenders.get(address) is some(other) and other.expiry == offense.expiry
  }

  prove delisting_of(address, plain.records.value, plain.day) is none

  offenses.delisting_only_holds_back(
    history_of(address, list.records.value),
    delisting_of(address, list.records.value, list.day),
    list.day,
  )
}

// If each offender that lasts past `day` in one list does in another, so does each network.
proof fn outbreak_outlasts_its_offenders(
  list: Blocklist,
  other: Blocklist,
  network: Net,
  day: Int,
) {
  require every address, offense in list.offenders {
    offense.expiry <= day or (other.offenders.get(address) is some(same) and day < same.expiry)
  }

  require list.outbreaks.get(network) is some(outbreak) and day < outbreak.expiry
  claim other.outbreaks.get(network) is some(outbreak) and day < outbreak.expiry

  ours = list.offenders.entry_list().filter(member => network_of(member.key) == network)
  theirs = other.offenders.entry_list().filter(member => network_of(member.key) == network)
  prove every member in ours {
    member.value.expiry <= day
      or theirs.any(each => each.key == member.key and each.value.expiry > day)
  }

  lasting_members_count_no_less(ours, theirs, day)
  if list.outbreaks.get(network) is some(outbreak) {
    prove is_outbreak(outbreak, network, list.offenders)
    five_members_outlast(ours, outbreak.expiry, day)
  }

  prove offender_count(network, other.offenders) >= 5
  if other.outbreaks.get(network) is some(outbreak) {
    prove is_outbreak(outbreak, network, other.offenders)
    five_members_outlast(theirs, outbreak.expiry, day)
  }
}

proof fn lasting_members_count_no_less(
  ours: [MapEntry<Addr, Offense>],
  theirs: [MapEntry<Addr, Offense>],
  day: Int,
) {
  require ours.all_distinct(member => member.key)
  require every member in ours {
    member.value.expiry <= day
      or theirs.any(each => each.key == member.key and each.value.expiry > day)
  }

  claim ours.count(member => member.value.expiry > day)
    <= theirs.count(member => member.value.expiry > day)

  few = ours.filter(member => member.value.expiry > day)
  many = theirs.filter(member => member.value.expiry > day)
  prove every member in few { many.any(each => each.key == member.key) }
  pigeonhole(few, member => member.key, many.map(member => member.key))
}
