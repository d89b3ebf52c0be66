// The rules that compare one blocklist with another, and the limits on a listing's numbers.
part of blocklist

// The first day on which neither reason for a listing is left.
pub spec fn expiry_of(listing: Listing) -> Int? {
  match listing {
    :test_entry => none
    :offender(offense, none) => offense.expiry
    :offender(offense, some(outbreak)) => max(offense.expiry, outbreak.expiry)
    :neighbor(outbreak) => outbreak.expiry
  }
}

// Every form of an IPv4 address has the same listing, or none.
pub proof fn forms_share_a_listing(list: Blocklist, ipv4: u32, form: Addr) {
  require forms.is_form_of(form, ipv4)
  claim list.look_up(form) == list.look_up(:v4(ipv4))
}

// `later` is made from the same file, in which no complaint is dated between the two days.
spec fn has_same_complaints(list: Blocklist, later: Blocklist) -> Bool {
  identical(later.records, list.records)
    and list.day <= later.day
    and every complaint in list.records.complaints.values() {
      not (list.day < complaint.day <= later.day)
    }
}

// Nor is any delisting.
spec fn has_same_evidence(list: Blocklist, later: Blocklist) -> Bool {
  has_same_complaints(list, later)
    and every delisting in list.records.delistings { not (list.day < delisting.day <= later.day) }
}

// A sender is listed on every day before its expiry, and on none from then on.
pub proof fn listing_ends_at_expiry(list: Blocklist, later: Blocklist, sender: Addr) {
  require has_same_evidence(list, later)
  claim (later.look_up(sender) is not none)
    == (list.look_up(sender) is some(listing)
      and (expiry_of(listing) is not some(expiry) or later.day < expiry))

  offender_lasts_until_expiry(list, later, canonical(sender))
  outbreak_lasts_until_expiry(list, later, network_of(canonical(sender)))
}

// Nobody but the test entry is listed for complaints that are 84 days old.
pub proof fn old_complaints_list_nobody(list: Blocklist, sender: Addr) {
  require every complaint in list.records.complaints.values() {
    network_of(complaint.address) != network_of(canonical(sender)) or complaint.day + 84 <= list.day
  }

  claim list.look_up(sender) is none | some(:test_entry)

  prove every address, _ in list.offenders {
    network_of(address) != network_of(canonical(sender))
  } by {
    offenses.weight_needs_recent_complaint(
      history_of(address, list.records.value),
      list.day,
      list.day,
    )
  }

  prove offender_count(network_of(canonical(sender)), list.offenders) == 0
}

// On every day that some of the complaints would list a sender, all of them together do. So a
// repeat offender is never let off sooner than if its earlier complaints weren't there.
pub proof fn repeat_offender_is_never_let_off_sooner(
  first: Blocklist,
  repeat: Blocklist,
  is_kept: fn(Complaint) -> Bool,
  sender: Addr,
) {
  require first.day == repeat.day, identical(first.records.exemptions, repeat.records.exemptions)
  require identical(first.records.delistings, repeat.records.delistings)
  require first.records.complaints.values() == repeat.records.complaints.values().filter(is_kept)
  claim if first.look_up(sender) is not none { repeat.look_up(sender) is not none }

  prove every address, _ in first.offenders { repeat.offenders.has(address) } by {
    filters_commute(repeat.records.complaints.values(), is_kept, address)
    offenses.fewer_never_list_more(
      history_of(address, repeat.records.value),
      is_kept,
      delisting_of(address, repeat.records.value, first.day),
      first.day,
    )
  }

  network = network_of(canonical(sender))
  matching_offenders_count_no_less(network, first.offenders, _ => true, repeat.offenders, _ => true)
}

spec fn without_category(offense: Offense) -> (Int, Int, Int, Day?) {
  (offense.complaint_count, offense.weight, offense.expiry, offense.relapse)
}

spec fn differ_at_most_in_category(a: Listing?, b: Listing?) -> Bool {
  match (a, b) {
    (some(:offender(one, its_network)), some(:offender(other, network))) =>
      without_category(one) == without_category(other) and its_network == network
    else => a == b
  }
}

// Taking out the complaints that are dated in the future changes no listing, count, weight or
// expiry.
pub proof fn future_complaints_change_nothing(known: Blocklist, all: Blocklist, sender: Addr) {
  require is_known_part_of(known, all)
  claim differ_at_most_in_category(known.look_up(sender), all.look_up(sender))

  prove every address: Addr { have_same_offense(known.offenders, all.offenders, address) } by {
    future_complaints_change_no_offense(known, all, address)
  }

  network = network_of(canonical(sender))
  same_offenders_make_same_outbreak(known, all, network)
}

spec fn is_known_part_of(known: Blocklist, all: Blocklist) -> Bool {
  known.day == all.day
    and identical(known.records.exemptions, all.records.exemptions)
    and identical(known.records.delistings, all.records.delistings)
    and known.records.complaints.values()
      == all.records.complaints.values().filter(complaint => complaint.day <= all.day)
}

// A Map holds fewer than 2^32 complaints, and no two offenders share one.
spec fn are_counts_in_range(offenders: Map<Addr, Offense>) -> Bool {
  (every _, offense in offenders { offense.complaint_count >= 0 })
    and offenders.entry_list().sum(member => member.value.complaint_count) < 1 << 32
}

// These limits keep an explanation short enough for a datagram.
pub spec fn is_in_range(listing: Listing) -> Bool {
  (listing is not :offender(offense, _) or is_offense_in_range(offense))
    and (listing is not :offender(_, some(outbreak)) | :neighbor(outbreak)
      or is_outbreak_in_range(outbreak))
}

pub spec fn is_offense_in_range(offense: Offense) -> Bool {
  0 <= offense.complaint_count < 1 << 32
    and 0 <= offense.weight < 2000 << 32
    and Day.of(offense.expiry) is not none
}

pub spec fn is_outbreak_in_range(outbreak: Outbreak) -> Bool {
  0 <= outbreak.complaint_count < 1 << 32
    and 0 <= outbreak.offender_count < 1 << 32
    and Day.of(outbreak.expiry) is not none
    and outbreak.network == network_of(outbreak.network.first)
}
