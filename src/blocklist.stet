// Everything that's listed on one day, worked out in advance so that a lookup is quick.
import addr { Addr }
import ./complaints { Day }
import ./offenses { Offense }
import ./records { Records }

// Clients check that a blocklist works by looking these up (RFC 5782).
const always_listed: Addr = :v4(0x7f00_0002)
const never_listed: Addr = :v4(0x7f00_0001)

pub type Listing = test_entry | offender(Offense)

pub type Blocklist {
  pub readonly records: Frozen<Records>,
  pub readonly day: Day,
  offenders: Map<Addr, Offense>,
}

pub fn Blocklist.new(records: Frozen<Records>, day: Day) -> Blocklist {
  Blocklist { records, day, offenders: find_offenders(records.value, day) }
}

fn find_offenders(records: Records, day: Day) -> Map<Addr, Offense> {
  histories = records.complaints.values().group_by(complaint => complaint.address)
  var offenders = Map<Addr, Offense>()
  for address, history in histories {
    if address == never_listed or records.exemptions.covers(address) { continue }
    if offenses.assess(history, day) is some(offense) { offenders[address] = offense }
  }

  offenders
}

pub fn Blocklist.look_up(self, sender: Addr) -> Listing? {
  address = sender.unmapped()
  if @records.exemptions.covers(address) { return none }
  if address == always_listed { return :test_entry }
  :offender(try @offenders.get(address))
}
