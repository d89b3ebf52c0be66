// What a mail server is told about a listing.
import time
import ./blocklist { Listing }
import ./complaints { Day }
import ./offenses { Offense }

// A listing's A record is 127.0.0.`code`.
pub fn code(listing: Listing) -> u8 {
  match listing {
    :test_entry => 2
    :offender(offense) => offense.category.code
  }
}

pub fn explain(listing: Listing) -> Text {
  match listing {
    :test_entry => "test entry: 0 complaints; never expires"
    :offender(offense) => "{describe_offense(offense)}; {describe_expiry(offense.expiry)}"
  }
}

fn describe_offense(offense: Offense) -> Text {
  weights = "weight {offense.weight}, threshold {offenses.listing_weight}"
  "{offense.category.name}: {describe_count(offense.complaint_count)} ({weights})"
}

fn describe_count(count: Int) -> Text {
  if count == 1 { "1 complaint" } else { "{count} complaints" }
}

fn describe_expiry(expiry: Int) -> Text {
  day = Day.of(expiry) else panic("the clock is well before the year 10000")
  "expected to expire on {time.Date.from_day_number(day)}"
}
