// What a mail server is told about a listing.
import addr
import time
import ./blocklist { Listing }
import ./complaints { Day }
import ./dns
import ./networks { Outbreak }
import ./offenses { Offense }

const test_entry_code: u8 = 2
const network_code: u8 = 10

// A listing's A record is 127.0.0.`code`.
pub fn code(listing: Listing) -> u8 {
  match listing {
    :test_entry => test_entry_code
    :offender(offense, _) => offense.category.code
    :neighbor(_) => network_code
  }
}

spec fn offense_words(offense: Offense) -> [u8] {
  opaque

  offense.category.name.bytes
    + ": "
    + count_words(offense.complaint_count)
    + " (weight "
    + signed_decimal(offense.weight)
    + ", threshold 1000)"
}

spec fn relapse_words(relapse: Day?) -> [u8] {
  opaque

  day = relapse else return []
  "; relapsed ".bytes + time.date_text(time.date_of_epoch_day(day))
}

spec fn outbreak_words(outbreak: Outbreak) -> [u8] {
  opaque

  "network ".bytes
    + addr.text_of(outbreak.network.first)
    + "/"
    + decimal(outbreak.network.prefix_length)
    + ": "
    + count_words(outbreak.complaint_count)
    + " about "
    + signed_decimal(outbreak.offender_count)
    + " listed addresses"
}

spec fn count_words(count: Int) -> [u8] {
  signed_decimal(count) + if count == 1 { " complaint" } else { " complaints" }
}

spec fn expiry_words(expiry: Int) -> [u8] {
  opaque

  "expected to expire on ".bytes + time.date_text(time.date_of_epoch_day(expiry))
}

// The text gives each of the listing's reasons with its own count, and then the listing's expiry.
pub spec fn explains(text: [u8], listing: Listing) -> Bool {
  expiry =
    blocklist.expiry_of(listing) else return text == "test entry: 0 complaints; never expires"
  own: [u8] = if listing is :offender(offense, _) {
    offense_words(offense) + relapse_words(offense.relapse) + "; "
  } else {
    []
  }

  shared_reason: [u8] = if listing is :offender(_, some(outbreak)) | :neighbor(outbreak) {
    outbreak_words(outbreak) + "; "
  } else {
    []
  }

  text == own + shared_reason + expiry_words(expiry)
}

pub fn explain(listing: Listing) -> Text {
  proved require blocklist.is_in_range(listing)
  claim explains(result, listing)
  claim result.size <= dns.max_text_size
  claim never panics

  match listing {
    :test_entry => "test entry: 0 complaints; never expires"
    :offender(offense, none) => "{describe_offender(offense)}; {describe_expiry(offense.expiry)}"
    :offender(offense, some(outbreak)) => {
      expiry = max(offense.expiry, outbreak.expiry)
      "{describe_offender(offense)}; {describe_outbreak(outbreak)}; {describe_expiry(expiry)}"
    }
    :neighbor(outbreak) => "{describe_outbreak(outbreak)}; {describe_expiry(outbreak.expiry)}"
  }
}

fn describe_offender(offense: Offense) -> Text {
  claim result == offense_words(offense) + relapse_words(offense.relapse)
  claim if blocklist.is_offense_in_range(offense) { result.size <= 91 }

  describe_offense(offense) + describe_relapse(offense.relapse)
}

fn describe_offense(offense: Offense) -> Text {
  claim result == offense_words(offense)
  claim if blocklist.is_offense_in_range(offense) { result.size <= 70 }

  weights = "weight {offense.weight}, threshold {offenses.listing_weight}"
  "{offense.category.name}: {describe_count(offense.complaint_count)} ({weights})"
}

fn describe_relapse(relapse: Day?) -> Text {
  claim result == relapse_words(relapse)
  claim result.size <= 21

  if relapse is some(day) { "; relapsed {time.Date.from_day_number(day)}" } else { "" }
}

fn describe_outbreak(outbreak: Outbreak) -> Text {
  claim result == outbreak_words(outbreak)
  claim if blocklist.is_outbreak_in_range(outbreak) { result.size <= 89 } by {
    network_is_short(outbreak.network.first)
  }

  count = describe_count(outbreak.complaint_count)
  "network {outbreak.network}: {count} about {outbreak.offender_count} listed addresses"
}

fn describe_count(count: Int) -> Text {
  claim result == count_words(count)

  if count == 1 { "1 complaint" } else { "{count} complaints" }
}

fn describe_expiry(expiry: Int) -> Text {
  claim result == expiry_words(expiry)
  claim result.size == 32

  day = Day.of(expiry) else panic("the clock is well before the year 10000")
  "expected to expire on {time.Date.from_day_number(day)}"
}

// A /64 ends in four groups of zeros, which are written as "::". An explanation with a relapse has
// no room for a whole IPv6 address.
proof fn network_is_short(address: addr.Addr) {
  require address is :v4(_) | :v6(_, 0)
  claim addr.text_of(address).size <= 21

  if address is :v6(high, low) {
    groups = addr.groups(high, low)
    prove every from in 0..=8 {
      every to in from..=8 {
        ip_joined(groups, from, to).size <= max(5 * (to - from) - 1, 0)
      }
    }
  }
}
