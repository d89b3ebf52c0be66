// What the server says, written out again so that the tests don't take it from the code.

pub const test_entry = "test entry: 0 complaints; never expires"

pub const one_fresh_malware =
  "malware: 1 complaint (weight 2000, threshold 1000); expected to expire on 2027-01-14"

pub const unknown_line =
  "expected `complaint ID DATE ADDRESS CATEGORY`, `exempt NETWORK` or `delist DATE NETWORK`"

pub const bad_id = "the id must be UTF-8 text"
pub const bad_date = "the date must be a real one, written as YYYY-MM-DD"
pub const bad_address = "the address must be a single IPv4 or IPv6 address"
pub const bad_category = "the category must be spam, spamtrap, phishing or malware"
pub const bad_network = "expected an address, or a network with no bits set after its prefix"
pub const lone_cr = "a line must end with LF or CR LF, and not with CR alone"
pub const cut_short = "the last line must end with LF; the file may be cut short"
pub const reused_id = "an earlier line gives this id to a different complaint"
pub const empty_file = "the file is empty; to clear the list, leave a comment in it"
pub const not_reloaded = "reload: failed, so the last good value is kept"

pub const mistyped_year_warning = "future-dated complaints: 2; the latest is 2072-01-06, on line 3"

pub fn warnings_for_one_skip(line_number: Int) -> List<Text> {
  ["skipped line {line_number}: {bad_category}", "skipped complaint lines: 1"]
}

pub fn emptying_refusal(line_number: Int, reason: Str, count: Int) -> Text {
  "line {line_number}: {reason}; without its bad complaint lines ({count}), the file would empty the list"
}
