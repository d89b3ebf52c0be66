// What a complaint says.
import addr { Addr }
import time

// A date in UTC, counted from the start of 1970.
pub type Day = time.DayNumber

// A date from the clock. It's before the year 9999, so any expiry is a Day too.
pub type Today = Day where it < 2_932_532

// A listing's address is 127.0.0.`code`. `weight` is what a complaint weighs on its own date.
pub table Category | code: u8 | weight: u16 {
  spam             | 2        | 400
  spamtrap         | 3        | 700
  phishing         | 4        | 1500
  malware          | 5        | 2000
}

pub data Complaint { day: Day, address: Addr, category: Category }

pub const seconds_per_day = 86_400

pub fn day_of(moment: Moment) -> Today {
  claim result == moment.seconds().floor_div(86_400)

  Today.of(moment.seconds().floor_div(seconds_per_day))
    else panic("the clock is in the years 0 to 9998")
}
