// Lines for the tests' files. Today is 2027-01-06.
import time

// The date that's `days` after the one on which `with_server` runs.
pub fn day(days: Int) -> time.Date {
  time.Date.parse("2027-01-06")?.plus_days(days) else panic("the year is 2027")
}

// `count` addresses, which begin with `prefix` and count up from 1.
pub fn numbered(prefix: Str, count: Size) -> List<Text> {
  List.filled_by(count, index => "{prefix}{index + 1}")
}

// Each address gets a complaint for each pair of a date, as `day` counts them, and a category.
pub fn complaints_about(addresses: [Text], entries: [(Int, Str)] = [(0, "malware")]) -> Text {
  var lines = ""
  for address in addresses {
    for index, (days, category) in entries {
      lines += "complaint {address}#{index}{category} {day(days)} {address} {category}\n"
    }
  }

  lines
}

pub fn latin1(text: Str) -> List<u8> { text.char_list().map(char => u8(Int(char))) }

pub const dated_today = "complaint a 2027-01-06 192.0.2.7 malware\n"
pub const second_sender = "complaint b 2027-01-06 192.0.2.8 malware\n"
pub const two_senders = dated_today + second_sender
pub const unknown_category = "complaint b 2027-01-06 192.0.2.7 virus\n"

pub const one_of_each = """
  complaint a1 2027-01-06 192.0.2.1 spam
  complaint a2 2027-01-06 192.0.2.1 spam
  complaint a3 2027-01-06 192.0.2.1 spam
  complaint b1 2027-01-06 192.0.2.2 spamtrap
  complaint b2 2027-01-06 192.0.2.2 spam
  complaint c1 2027-01-06 2001:db8::a1 phishing
  complaint d1 2027-01-06 192.0.2.4 malware
  complaint e1 2027-01-06 192.0.2.5 spamtrap
  complaint f1 2027-01-06 127.0.0.1 malware\n
  """

pub const mistyped_year = dated_today + """
  complaint b 2027-01-07 192.0.2.7 malware
  complaint c 2072-01-06 192.0.2.8 malware
  complaint c 2072-01-06 192.0.2.8 malware\n
  """
