// Decides when many bad neighbors get their whole network listed.
import addr { Addr, Net }
import ./offenses { Offense }

pub const min_offenders = 5

// Why a network is listed. `complaint_count` adds up those that its offenders are listed for.
pub data Outbreak { network: Net, offender_count: Int, complaint_count: Int, expiry: Int }

pub fn network_of(address: Addr) -> Net {
  claim never panics

  Net.new(address, if address is :v4(_) { 24 } else { 64 }) else panic("the prefix fits the family")
}

// A network is an IPv4 /24 or an IPv6 /64.
pub proof fn neighbors_share_a_prefix(a: Addr, b: Addr) {
  claim (network_of(a) == network_of(b)) == match (a, b) {
    (:v4(x), :v4(y)) => x / 256 == y / 256
    (:v6(x, _), :v6(y, _)) => x == y
    else => false
  }
}

// `offenses` has one item for each address in the network that's listed for its own complaints.
pub fn assess(network: Net, offenses: [Offense]) -> Outbreak? {
  proved require every offense in offenses { offense.complaint_count >= 0 }
  proved require offenses.sum(offense => offense.complaint_count) < 1 << 32
  claim never panics
  claim (result is not none) == (offenses.size >= 5)
  claim if result is some(outbreak) {
    outbreak.network == network
      and outbreak.offender_count == offenses.size
      and outbreak.complaint_count == offenses.sum(offense => offense.complaint_count)
  }

  // The listing ends on the first day that too few offenders are left.
  claim if result is some(outbreak) {
    offenses.count(offense => offense.expiry >= outbreak.expiry) >= 5
      and offenses.count(offense => offense.expiry > outbreak.expiry) < 5
  }

  if offenses.size < min_offenders { return none }

  expiries = offenses.map(offense => offense.expiry).sorted()
  proof rank_in_sorted(expiries, expiries.size - min_offenders)
  Outbreak {
    network,
    offender_count: offenses.size,
    complaint_count: offenses.sum(offense => offense.complaint_count),
    expiry: expiries[expiries.size - min_offenders],
  }
}

proof fn rank_in_sorted(days: [Int], at: Int) {
  require days.is_sorted(), 0 <= at < days.size
  claim days.count(day => day >= days[at]) >= days.size - at
  claim days.count(day => day > days[at]) < days.size - at
}
