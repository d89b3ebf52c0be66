// What a file's text means, stated plainly for the claims in records.stet.
part of records

pub spec fn lines_of(text: [u8]) -> List<List<u8>> {
  text.parts('\n').map(line => line.strip_prefix("\u{feff}") else line)
}

// A byte order mark is among the blank characters.
spec fn is_all_blank(text: [u8]) -> Bool {
  is_utf8(text) and every char in utf8_chars(text) { is_blank_char(char) }
}

pub spec fn is_whole_file(text: [u8]) -> Bool { text.last() == '\n' and not is_all_blank(text) }

// A line's words, up to any comment.
spec fn fields_of(line: [u8]) -> List<List<u8>> {
  words = line.word_list()
  words[..words.find_where(word => word.starts_with("#")) else words.size]
}

spec fn exemption_on(line: [u8]) -> Net? {
  opaque

  ["exempt", network] = fields_of(line) else return none
  spelled_network(network)
}

spec fn spelled_network(network: [u8]) -> Net? {
  (first, bits) = addr.parsed_cidr(network) else return none
  if addr.is_network_start(first, bits) { Net.new(first, bits) } else { none }
}

spec fn id_on(line: [u8]) -> [u8] {
  opaque

  fields_of(line).get(1) else []
}

spec fn complaint_on(line: [u8]) -> Complaint? {
  opaque

  ["complaint", id, date, address, category] = fields_of(line) else return none
  spelled_complaint(id, date, address, category)
}

spec fn spelled_complaint(id: [u8], date: [u8], address: [u8], category: [u8]) -> Complaint? {
  if not is_utf8(id) { return none }
  day = time.parsed_date(date) else return none
  sender = addr.parse_spec(address) else return none
  kind = Category.all.first_where(each => each.name == category) else return none
  Complaint { day: day.day_number(), address: forms.canonical(sender), category: kind }
}

// Why a line is skipped, if it is.
spec fn bad_field_on(line: [u8]) -> Mistake? {
  opaque

  ["complaint", id, date, address, category] = fields_of(line) else return none
  first_bad_field(id, date, address, category)
}

spec fn first_bad_field(id: [u8], date: [u8], address: [u8], category: [u8]) -> Mistake? {
  if not is_utf8(id) { return :bad_id }
  if time.parsed_date(date) is none { return :bad_date }
  if addr.parse_spec(address) is none { return :bad_address }
  if Category.all.any(each => each.name == category) { none } else { :bad_category }
}

// The date, and the network as it's written.
spec fn delisting_on(line: [u8]) -> (Day, Net)? {
  opaque

  ["delist", date, network] = fields_of(line) else return none
  spelled_delisting(date, network)
}

spec fn spelled_delisting(date: [u8], network: [u8]) -> (Day, Net)? {
  day = time.parsed_date(date) else return none
  written = spelled_network(network) else return none
  (day.day_number(), written)
}

pub spec fn exempts(line: [u8], address: Addr) -> Bool {
  exemption_on(line) is some(network) and forms.includes(network, address)
}

spec fn reports(line: [u8], id: [u8], complaint: Complaint) -> Bool {
  id_on(line) == id and complaint_on(line) == complaint
}

spec fn grants(line: [u8], delisting: Delisting) -> Bool {
  delisting_on(line) is some((day, network))
    and delisting == Delisting { day, network: forms.canonical_network(network) }
}

spec fn is_allowed(line: [u8]) -> Bool {
  opaque

  not line.trim().has('\r')
    and (fields_of(line).size == 0
      or exemption_on(line) is not none
      or complaint_on(line) is not none
      or bad_field_on(line) is not none
      or delisting_on(line) is not none)
}

spec fn are_in_conflict(line: [u8], other: [u8]) -> Bool {
  id_on(line) == id_on(other)
    and complaint_on(line) is some(one)
    and complaint_on(other) is some(another)
    and one != another
}

spec fn is_valid(lines: [List<u8>]) -> Bool {
  every line in lines {
    is_allowed(line) and every other in lines { not are_in_conflict(line, other) }
  }
}

// The records have all that the lines say, and nothing else.
spec fn has_exemptions_of(records: Records, lines: [List<u8>]) -> Bool {
  every address: Addr {
    records.exemptions.covers(address) == any line in lines { exempts(line, address) }
  }
}

spec fn has_complaints_of(records: Records, lines: [List<u8>]) -> Bool {
  (every line in lines {
    complaint_on(line) is none
      or any id, complaint in records.complaints { reports(line, id, complaint) }
  })
    and every id, complaint in records.complaints {
      any line in lines { reports(line, id, complaint) }
    }
}

spec fn has_delistings_of(records: Records, lines: [List<u8>]) -> Bool {
  every delisting: Delisting {
    records.delistings.has(delisting) == any line in lines { grants(line, delisting) }
  }
}

spec fn skipped_count(lines: [List<u8>]) -> Int {
  lines.count(line => bad_field_on(line) is not none)
}

// The count is exact. The first ten are named, in order, each with its first bad field.
spec fn has_skipped_of(records: Records, lines: [List<u8>]) -> Bool {
  records.skipped.count == skipped_count(lines)
    and records.skipped.first_lines.size == min(records.skipped.count, 10)
    and every at, named in records.skipped.first_lines {
      1 <= named.number <= lines.size
        and bad_field_on(lines[named.number - 1]) == named.mistake
        and skipped_count(lines[..named.number - 1]) == at
    }
}

spec fn wording_of(line: [u8]) -> [u8] { fields_of(line).join(" ") }

spec fn is_skipped_in(wording: [u8], lines: [List<u8>]) -> Bool {
  any line in lines {
    bad_field_on(line) is not none and wording_of(line) == wording
  }
}

pub spec fn skips_nothing_new(lines: [List<u8>], lines_in_use: [List<u8>]) -> Bool {
  every line in lines {
    bad_field_on(line) is none or is_skipped_in(wording_of(line), lines_in_use)
  }
}

spec fn date_on(line: [u8], kind: Dated) -> Day? {
  match kind {
    :complaints => complaint_on(line)?.day
    :delistings => if delisting_on(line) is some((day, _)) { day } else { none }
  }
}

spec fn is_dated_after(line: [u8], kind: Dated, day: Int) -> Bool {
  date_on(line, kind) is some(date) and date > day
}

// Its line has its date. No line of that kind has a later date, and no earlier one has that date.
spec fn is_latest_of(found: Latest?, kind: Dated, lines: [List<u8>]) -> Bool {
  latest = found else return every line in lines { date_on(line, kind) is none }
  1 <= latest.line_number <= lines.size
    and date_on(lines[latest.line_number - 1], kind) == latest.day
    and every at, line in lines {
      not is_dated_after(
        line,
        kind,
        if at + 1 < latest.line_number { latest.day - 1 } else { latest.day },
      )
    }
}

spec fn has_latest_of(records: Records, lines: [List<u8>]) -> Bool {
  is_latest_of(records.latest_complaint, :complaints, lines)
    and is_latest_of(records.latest_delisting, :delistings, lines)
}

// No line that's dated in the future goes unnoticed, and no other file raises an alarm.
pub proof fn future_dates_are_noticed(text: [u8], kind: Dated, today: Day) {
  claim if parse_lines(text) returns records {
    (records.future_dated(kind, today) is not none)
      == any line in lines_of(text) { is_dated_after(line, kind, today) }
  }

  claim if parse_lines(text) returns records and records.future_dated(kind, today) is some(future) {
    is_latest_of(future.latest, kind, lines_of(text))
  }
}

spec fn delists(line: [u8], address: Addr, day: Day) -> Bool {
  delisting_on(line) is some((date, network)) and date == day and forms.includes(network, address)
}

// A `delist` line covers the addresses that an `exempt` line would. Of those that cover an address
// and are dated today or earlier, the latest applies.
pub proof fn latest_delist_line_applies(text: [u8], address: Addr, today: Day) {
  claim if parse_lines(text) returns records {
    found = delistings.delisted_on(address, records.delistings, today)
    (found is not some(day)
        or (day <= today and any line in lines_of(text) { delists(line, address, day) }))
      and every line in lines_of(text) {
        every day: Day {
          if day <= today and delists(line, address, day) {
            found is some(latest) and day <= latest
          }
        }
      }
  }

  prove every line in lines_of(text) {
    if delisting_on(line) is some((day, network)) {
      delisting = Delisting { day, network: forms.canonical_network(network) }
      grants(line, delisting) and delisting.covers(address) == forms.includes(network, address)
    }
  } by {
    if delisting_on(line) is some((_, network)) {
      forms.masking_finds_what_is_included(network, address)
    }
  }
}

spec fn are_same(a: Records, b: Records) -> Bool {
  a.complaints == b.complaints
    and a.delistings == b.delistings
    and every address: Addr { a.exemptions.covers(address) == b.exemptions.covers(address) }
}

// It doesn't matter what order the lines are in, or how often each is there.
pub proof fn repeated_lines_change_nothing(text: [u8], other: [u8]) {
  require every line in lines_of(text) { lines_of(other).has(line) }
  require every line in lines_of(other) { lines_of(text).has(line) }
  claim if parse_lines(text) returns records { are_same(parse_lines(other), records) }

  prove every a: Records, b: Records {
    if has_records_of(a, lines_of(other)) and has_records_of(b, lines_of(text)) { are_same(a, b) }
  } by {
    same_lines_give_same_records(a, b, lines_of(other), lines_of(text))
  }
}

proof fn same_lines_give_same_records(
  a: Records,
  b: Records,
  lines: [List<u8>],
  others: [List<u8>],
) {
  require every line in lines { others.has(line) }
  require every line in others { lines.has(line) }
  require has_records_of(a, lines), has_records_of(b, others)
  claim are_same(a, b)

  same_lines_give_same_complaints(a, b, lines, others)
  same_lines_give_same_complaints(b, a, others, lines)
}

proof fn same_lines_give_same_complaints(
  a: Records,
  b: Records,
  lines: [List<u8>],
  others: [List<u8>],
) {
  require every line in lines { others.has(line) }
  require has_complaints_of(a, lines), has_complaints_of(b, others)
  claim every id, complaint in a.complaints { b.complaints.get(id) == complaint }
}

// Any file that loads can be followed by an exact copy of itself.
pub proof fn loading_twice_changes_nothing(text: [u8], twice: [u8]) {
  require twice == text + ['\n'] + text
  claim if parse_lines(text) returns records { are_same(parse_lines(twice), records) }

  repeated_lines_change_nothing(text, twice)
}

spec fn is_blanked(lines: [List<u8>], blanked: [List<u8>]) -> Bool {
  blanked.size == lines.size and every at, line in lines {
    if bad_field_on(line) is none { blanked[at] == line } else { blanked[at].size == 0 }
  }
}

// A file that loads has the records that it would if its skipped lines were blank.
pub proof fn skipped_lines_change_nothing(text: [u8], blanked: [u8]) {
  require is_blanked(lines_of(text), lines_of(blanked))
  claim if parse_lines(text) returns records { are_same(parse_lines(blanked), records) }

  blanking_keeps_validity(lines_of(text), lines_of(blanked))
  prove every a: Records, b: Records {
    if has_records_of(a, lines_of(blanked)) and has_records_of(b, lines_of(text)) { are_same(a, b) }
  } by {
    blanking_keeps_records(a, b, lines_of(text), lines_of(blanked))
  }
}

pub spec fn has_records_of(records: Records, lines: [List<u8>]) -> Bool {
  has_exemptions_of(records, lines)
    and has_complaints_of(records, lines)
    and has_delistings_of(records, lines)
}

spec fn says_nothing(line: [u8]) -> Bool {
  complaint_on(line) is none and exemption_on(line) is none and delisting_on(line) is none
}

proof fn blanking_keeps_other_lines(lines: [List<u8>], blanked: [List<u8>]) {
  require is_blanked(lines, blanked)
  claim every line in lines { says_nothing(line) or blanked.has(line) }
  claim every line in blanked { (says_nothing(line) and is_allowed(line)) or lines.has(line) }
}

proof fn blanking_keeps_validity(lines: [List<u8>], blanked: [List<u8>]) {
  require is_blanked(lines, blanked)
  claim if is_valid(lines) { is_valid(blanked) }
}

proof fn blanking_keeps_records(a: Records, b: Records, lines: [List<u8>], blanked: [List<u8>]) {
  require is_blanked(lines, blanked), has_records_of(a, blanked), has_records_of(b, lines)
  claim are_same(a, b)

  blanking_keeps_other_lines(lines, blanked)
  prove has_complaints_of(a, lines)
  same_lines_give_same_complaints(a, b, lines, lines)
  same_lines_give_same_complaints(b, a, lines, lines)
}
