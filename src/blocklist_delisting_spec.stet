// What a delisting must never do to a blocklist.
part of blocklist

// It doesn't matter whether a later delisting has taken this one's place.
spec fn is_delisted(sender: Addr, delisting: delistings.Delisting, list: Blocklist) -> Bool {
  list.records.delistings.has(delisting) and delisting.day <= list.day and delisting.covers(sender)
}

// A delisted sender isn't listed for its own complaints, or counted against its network, until its
// later complaints have been enough to list it by themselves.
pub proof fn delisted_sender_is_let_off(
  list: Blocklist,
  sender: Addr,
  delisting: delistings.Delisting,
) {
  spec history = history_of(canonical(sender), list.records.value)

  require is_delisted(sender, delisting, list)
  require not offenses.has_relapsed(history, delisting.day, list.day)

  claim list.look_up(sender) is not some(:offender(_, _))
  claim not list.offenders.has(canonical(sender))

  delisted = delisting_of(canonical(sender), list.records.value, list.day)
  if delisted is some(date) {
    offenses.later_delisting_forgives_more(history, delisting.day, date, list.day)
  }
}

// So no number of old complaints can hurt a sender that has drawn none since.
pub proof fn clean_sender_is_let_off(
  list: Blocklist,
  sender: Addr,
  delisting: delistings.Delisting,
) {
  require is_delisted(sender, delisting, list)
  require every complaint in list.records.complaints.values() {
    complaint.address != canonical(sender) or complaint.day <= delisting.day
  }

  claim list.look_up(sender) is not some(:offender(_, _))
  claim not list.offenders.has(canonical(sender))

  delisted_sender_is_let_off(list, sender, delisting)
}

// A sender is listed whenever the complaints since its delisting weigh enough. That includes every
// day on which they would list a sender that had no others.
pub proof fn new_abuse_is_never_hidden(list: Blocklist, sender: Addr, delisted: Day) {
  spec history = history_of(canonical(sender), list.records.value)
  spec later = history.filter(complaint => complaint.day > delisted)

  require delisting_of(canonical(sender), list.records.value, list.day) == delisted
  require offenses.weight_after(history, delisted, list.day) >= 1000
    or offenses.weight_of(later, list.day, list.day) >= 1000

  claim (list.look_up(sender) is none)
    == (list.records.exemptions.covers(sender) or canonical(sender) == :v4(0x7f00_0001))

  offenses.later_complaints_weigh_no_less(history, delisted, list.day)
  offenses.delisting_only_holds_back(history, delisted, list.day)
}

spec fn differ_only_in_delistings(list: Blocklist, other: Blocklist) -> Bool {
  list.day == other.day
    and identical(list.records.complaints, other.records.complaints)
    and identical(list.records.exemptions, other.records.exemptions)
}

// Whoever is listed would be without the delistings too, and for at least as long.
pub proof fn delistings_never_list_anyone(list: Blocklist, plain: Blocklist, sender: Addr) {
  require differ_only_in_delistings(list, plain), plain.records.delistings.size == 0
  claim if list.look_up(sender) is some(listing) {
    plain.look_up(sender) is some(longer)
      and (expiry_of(listing) else 0) <= (expiry_of(longer) else 0)
  }

  prove every address, offense in list.offenders {
    plain.offenders.get(address) is some(other) and other.expiry == offense.expiry
  } by {
    delistings_add_no_offender(list, plain, address)
  }

  network = network_of(canonical(sender))
  if list.outbreaks.get(network) is some(outbreak) {
    outbreak_outlasts_its_offenders(list, plain, network, outbreak.expiry - 1)
  }
}

// When a delisting's date comes, a listing may end sooner than was expected, but never later.
pub proof fn delistings_never_put_off_an_expiry(list: Blocklist, later: Blocklist, sender: Addr) {
  require has_same_complaints(list, later)
  claim if later.look_up(sender) is not none {
    list.look_up(sender) is some(listing)
      and (expiry_of(listing) is not some(expiry) or later.day < expiry)
  }

  prove every address, _ in later.offenders {
    list.offenders.get(address) is some(offense) and later.day < offense.expiry
  } by {
    later_offender_was_foreseen(list, later, address)
  }

  network = network_of(canonical(sender))
  if later.outbreaks.get(network) is some(outbreak) {
    prove is_outbreak(outbreak, network, later.offenders)
    prove every _, offense in later.offenders { later.day < offense.expiry }
    prove later.day < outbreak.expiry
    outbreak_outlasts_its_offenders(later, list, network, later.day)
  }
}

// The lists have the same delistings, apart from any that are in the future or 84 days old.
spec fn differ_only_in_idle_delistings(list: Blocklist, other: Blocklist) -> Bool {
  differ_only_in_delistings(list, other) and every delisting: delistings.Delisting {
    if delisting.day <= list.day < delisting.day + 84 {
      list.records.delistings.has(delisting) == other.records.delistings.has(delisting)
    }
  }
}

// Those change no listing, count, weight, relapse or expiry.
pub proof fn idle_delistings_change_nothing(list: Blocklist, other: Blocklist, sender: Addr) {
  require differ_only_in_idle_delistings(list, other)
  claim differ_at_most_in_category(list.look_up(sender), other.look_up(sender))

  prove every address: Addr { have_same_offense(list.offenders, other.offenders, address) } by {
    idle_delistings_change_no_offense(list, other, address)
  }

  same_offenders_make_same_outbreak(list, other, network_of(canonical(sender)))
}
