// Everything that's listed on one day, worked out in advance so that a lookup is quick.
part blocklist_spec, blocklist_delisting_spec, blocklist_lemmas

import addr { Addr, Net }
import ./complaints { Complaint, Day, Today }
import ./delistings
import ./forms { canonical }
import ./networks { Outbreak, network_of }
import ./offenses { Offense }
import ./records { Records }

// Clients check that a blocklist works by looking these up (RFC 5782).
const always_listed: Addr = :v4(0x7f00_0002)
const never_listed: Addr = :v4(0x7f00_0001)

pub type Listing =
  | test_entry
  | offender(Offense, Outbreak?)  // for its own complaints, and perhaps with its network too
  | neighbor(Outbreak)            // only with its network

pub type Blocklist {
  pub readonly records: Frozen<Records>,
  pub readonly day: Today,
  offenders: Map<Addr, Offense>,
  outbreaks: Map<Net, Outbreak>,
}
  claim are_offenders(@offenders, @records.value, @day)
  claim has_all_offenders(@offenders, @records.value, @day)
  claim are_outbreaks(@outbreaks, @offenders)
  claim has_all_outbreaks(@outbreaks, @offenders)

spec fn history_of(address: Addr, records: Records) -> [Complaint] {
  records.complaints.values().filter(complaint => complaint.address == address)
}

spec fn delisting_of(address: Addr, records: Records, day: Day) -> Day? {
  delistings.delisted_on(address, records.delistings, day)
}

spec fn is_offender(address: Addr, records: Records, day: Day) -> Bool {
  address != :v4(0x7f00_0001)
    and not records.exemptions.covers(address)
    and offenses.counted_weight(
      history_of(address, records),
      delisting_of(address, records, day),
      day,
    ) >= 1000
}

// Each offender is judged on all the complaints about it, and on no others.
spec fn are_offenders(offenders: Map<Addr, Offense>, records: Records, day: Day) -> Bool {
  every address, offense in offenders {
    is_offender(address, records, day) and is_offense_of(address, offense, records, day)
  }
}

spec fn is_offense_of(address: Addr, offense: Offense, records: Records, day: Day) -> Bool {
  history = history_of(address, records)
  offenses.is_supported(offense, history, day)
    and offenses.tells_relapse(offense, history, delisting_of(address, records, day), day)
}

spec fn has_all_offenders(offenders: Map<Addr, Offense>, records: Records, day: Day) -> Bool {
  every address: Addr {
    if is_offender(address, records, day) { offenders.has(address) }
  }
}

spec fn offenders_in(network: Net, offenders: Map<Addr, Offense>) -> [MapEntry<Addr, Offense>] {
  offenders.entry_list().filter(member => network_of(member.key) == network)
}

spec fn offender_count(network: Net, offenders: Map<Addr, Offense>) -> Int {
  offenders_in(network, offenders).size
}

spec fn are_outbreaks(outbreaks: Map<Net, Outbreak>, offenders: Map<Addr, Offense>) -> Bool {
  every network, outbreak in outbreaks { is_outbreak(outbreak, network, offenders) }
}

spec fn has_all_outbreaks(outbreaks: Map<Net, Outbreak>, offenders: Map<Addr, Offense>) -> Bool {
  every network: Net {
    if offender_count(network, offenders) >= 5 { outbreaks.has(network) }
  }
}

// A listed network has at least five separate offenders, and its counts are exactly theirs. It
// expires on the first day that fewer than five are left.
spec fn is_outbreak(outbreak: Outbreak, network: Net, offenders: Map<Addr, Offense>) -> Bool {
  members = offenders_in(network, offenders)
  members.size >= 5
    and outbreak.network == network
    and outbreak.offender_count == members.size
    and outbreak.complaint_count == members.sum(member => member.value.complaint_count)
    and members.count(member => member.value.expiry >= outbreak.expiry) >= 5
    and members.count(member => member.value.expiry > outbreak.expiry) < 5
}

pub fn Blocklist.new(records: Frozen<Records>, day: Today) -> Blocklist {
  claim identical(result.records, records) and result.day == day
  claim never panics
  claim terminates

  offenders = find_offenders(records.value, day)
  proof counts_are_in_range(offenders, records.value, day)
  outbreaks = find_outbreaks(offenders)
  Blocklist { records, day, offenders, outbreaks }
}

// Whether this list, put in place of the one from `in_use`, would empty it for lack of complaints.
// One that the new exemptions and delistings would empty anyway doesn't count.
pub fn Blocklist.loses_every_listing(self, in_use: Records) -> Bool {
  claim never panics
  claim terminates

  not lists_anyone(@offenders)
    and lists_anyone(find_offenders(in_use, @day))
    and lists_anyone(find_offenders(@records.with_complaints_of(in_use), @day))
}

// The test entry is listed whatever the complaints say, so it doesn't count.
fn lists_anyone(offenders: Map<Addr, Offense>) -> Bool {
  offenders.any((address, _) => address != always_listed)
}

fn is_exempt(records: Records, address: Addr) -> Bool {
  address == never_listed or records.exemptions.covers(address)
}

fn find_offenders(records: Records, day: Day) -> Map<Addr, Offense> {
  claim are_offenders(result, records, day)
  claim has_all_offenders(result, records, day)

  histories = records.complaints.values().group_by(complaint => complaint.address)
  in_force = delistings.InForce(records.delistings, day)
  var offenders = Map<Addr, Offense>()
  for address, history in histories {
    invariant are_offenders(offenders, records, day)
    invariant every other: Addr {
      if is_offender(other, records, day) { offenders.has(other) or _rest.has(other) }
    }

    prove history == history_of(address, records)
    if is_exempt(records, address) { continue }
    delisted = in_force.date_for(address)
    if offenses.assess(history, day, delisted) is some(offense) { offenders[address] = offense }
  }

  offenders
}

fn find_outbreaks(offenders: Map<Addr, Offense>) -> Map<Net, Outbreak> {
  proved require are_counts_in_range(offenders)
  claim never panics
  claim are_outbreaks(result, offenders)
  claim has_all_outbreaks(result, offenders)

  var outbreaks = Map<Net, Outbreak>()
  groups = offenders.entry_list().group_by(member => network_of(member.key))
  for network, members in groups {
    invariant are_outbreaks(outbreaks, offenders)
    invariant every other: Net {
      if offender_count(other, offenders) >= 5 { outbreaks.has(other) or _rest.has(other) }
    }

    prove members == offenders_in(network, offenders)
    if networks.assess(network, members.map(member => member.value)) is some(outbreak) {
      prove members.count(member => member.value.expiry >= outbreak.expiry) >= 5
      prove members.count(member => member.value.expiry > outbreak.expiry) < 5
      prove outbreak.complaint_count == members.sum(member => member.value.complaint_count)
      prove is_outbreak(outbreak, network, offenders)
      outbreaks[network] = outbreak
    }
  }

  outbreaks
}

spec fn is_only_accused(culprit: Addr, network: Net, records: Records) -> Bool {
  every complaint in records.complaints.values() {
    complaint.address == culprit or network_of(complaint.address) != network
  }
}

pub fn Blocklist.look_up(self, sender: Addr) -> Listing? {
  // An exempt address is never listed.
  claim if @records.exemptions.covers(sender) { result is none }

  // If every complaint in the sender's network is about one other address, it isn't listed.
  claim every culprit: Addr {
    if culprit != canonical(sender)
        and is_only_accused(culprit, network_of(canonical(sender)), @records.value) {
      result is none or canonical(sender) == always_listed
    }
  } by {
    lone_culprit_is_only_offender(self, culprit, network_of(canonical(sender)))
  }

  // Apart from exempt addresses, every offender is listed, and so is every neighbor of five.
  spec plain = canonical(sender)
  spec is_ordinary =
    not @records.exemptions.covers(sender) and plain is not :v4(0x7f00_0001 | 0x7f00_0002)
  claim (result is some(:offender(_, _)))
    == (is_ordinary and is_offender(plain, @records.value, @day))
  claim (result is some(:offender(_, some(_)) | :neighbor(_)))
    == (is_ordinary and offender_count(network_of(plain), @offenders) >= 5)
  claim (result is some(:test_entry))
    == (plain == :v4(0x7f00_0002) and not @records.exemptions.covers(sender))

  // The evidence is about this sender, and its own network.
  claim if result is some(:offender(offense, _)) {
    is_offense_of(canonical(sender), offense, @records.value, @day)
  }

  claim if result is some(:offender(_, some(found)) | :neighbor(found)) {
    is_outbreak(found, network_of(canonical(sender)), @offenders)
  }

  claim if result is some(listing) { is_in_range(listing) } by {
    evidence_is_in_range(self, canonical(sender))
  }

  address = canonical(sender)
  if is_exempt(@records.value, address) { return none }
  if address == always_listed { return :test_entry }

  outbreak: Outbreak? = @outbreaks.get(network_of(address))
  if @offenders.get(address) is some(offense) { return :offender(offense, outbreak) }
  :neighbor(try outbreak)
}
