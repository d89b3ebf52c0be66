// What a mail server is told about a listing.
import time
import ./blocklist { Listing }
import ./complaints { Day }
import ./networks { Outbreak }
import ./offenses { Offense }

const test_entry_code: u8 = 2
const network_code: u8 = 10

// A listing's A record is 127.0.0.`code`.
pub fn code(listing: Listing) -> u8 {
  match listing {
    :test_entry => test_entry_code
    :offender(offense, _) => offense.category.code
    :neighbor(_) => network_code
  }
}

pub fn explain(listing: Listing) -> Text {
  match listing {
    :test_entry => "test entry: 0 complaints; never expires"
    :offender(offense, none) => "{describe_offense(offense)}; {describe_expiry(offense.expiry)}"
    :offender(offense, some(outbreak)) => {
      expiry = max(offense.expiry, outbreak.expiry)
      "{describe_offense(offense)}; {describe_outbreak(outbreak)}; {describe_expiry(expiry)}"
    }
    :neighbor(outbreak) => "{describe_outbreak(outbreak)}; {describe_expiry(outbreak.expiry)}"
  }
}

fn describe_offense(offense: Offense) -> Text {
  weights = "weight {offense.weight}, threshold {offenses.listing_weight}"
  "{offense.category.name}: {describe_count(offense.complaint_count)} ({weights})"
}

fn describe_outbreak(outbreak: Outbreak) -> Text {
  count = describe_count(outbreak.complaint_count)
  "network {outbreak.network}: {count} about {outbreak.offender_count} listed addresses"
}

fn describe_count(count: Int) -> Text {
  if count == 1 { "1 complaint" } else { "{count} complaints" }
}

fn describe_expiry(expiry: Int) -> Text {
  day = Day.of(expiry) else panic("the clock is well before the year 10000")
  "expected to expire on {time.Date.from_day_number(day)}"
}
