// Everything that's listed on one day, worked out in advance so that a lookup is quick.
import addr { Addr, Net }
import ./complaints { Day }
import ./networks { Outbreak, network_of }
import ./offenses { Offense }
import ./records { Records }

// Clients check that a blocklist works by looking these up (RFC 5782).
const always_listed: Addr = :v4(0x7f00_0002)
const never_listed: Addr = :v4(0x7f00_0001)

pub type Listing =
  | test_entry
  | offender(Offense, Outbreak?)  // for its own complaints, and perhaps with its network too
  | neighbor(Outbreak)            // only with its network

pub type Blocklist {
  pub readonly records: Frozen<Records>,
  pub readonly day: Day,
  offenders: Map<Addr, Offense>,
  outbreaks: Map<Net, Outbreak>,
}

pub fn Blocklist.new(records: Frozen<Records>, day: Day) -> Blocklist {
  offenders = find_offenders(records.value, day)
  outbreaks = find_outbreaks(offenders)
  Blocklist { records, day, offenders, outbreaks }
}

fn is_exempt(records: Records, address: Addr) -> Bool {
  address == never_listed or records.exemptions.covers(address)
}

fn find_offenders(records: Records, day: Day) -> Map<Addr, Offense> {
  histories = records.complaints.values().group_by(complaint => complaint.address)
  var offenders = Map<Addr, Offense>()
  for address, history in histories {
    if is_exempt(records, address) { continue }
    if offenses.assess(history, day) is some(offense) { offenders[address] = offense }
  }

  offenders
}

fn find_outbreaks(offenders: Map<Addr, Offense>) -> Map<Net, Outbreak> {
  var outbreaks = Map<Net, Outbreak>()
  for network, members in offenders.entry_list().group_by(member => network_of(member.key)) {
    if networks.assess(network, members.map(member => member.value)) is some(outbreak) {
      outbreaks[network] = outbreak
    }
  }

  outbreaks
}

pub fn Blocklist.look_up(self, sender: Addr) -> Listing? {
  // An exempt address is never listed.
  claim if @records.exemptions.covers(sender) { result is none }

  address = sender.unmapped()
  if is_exempt(@records.value, address) { return none }
  if address == always_listed { return :test_entry }

  outbreak: Outbreak? = @outbreaks.get(network_of(address))
  if @offenders.get(address) is some(offense) { return :offender(offense, outbreak) }
  :neighbor(try outbreak)
}
