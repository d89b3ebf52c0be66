// Decides when many bad neighbors get their whole network listed.
import addr { Addr, Net }
import ./offenses { Offense }

pub const min_offenders = 5

// Why a network is listed. `complaint_count` adds up those that its offenders are listed for.
pub data Outbreak { network: Net, offender_count: Int, complaint_count: Int, expiry: Int }

pub fn network_of(address: Addr) -> Net {
  claim never panics

  Net.new(address, if address is :v4(_) { 24 } else { 64 }) else panic("the prefix fits the family")
}

// `offenses` has one item for each address in the network that's listed for its own complaints.
pub fn assess(network: Net, offenses: [Offense]) -> Outbreak? {
  if offenses.size < min_offenders { return none }

  // The listing ends on the first day that too few offenders are left.
  expiries = offenses.map(offense => offense.expiry).sorted()
  Outbreak {
    network,
    offender_count: offenses.size,
    complaint_count: offenses.sum(offense => offense.complaint_count),
    expiry: expiries[expiries.size - min_offenders],
  }
}
