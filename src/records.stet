// The postmaster's file, and how it's read.
part records_spec

import addr { Addr, Net }
import system
import time
import ./complaints { Category, Complaint, Day }
import ./delistings { Delisting }
import ./exemptions { Exemptions }
import ./forms

// Complaints are kept by their ids, so none can be there twice.
pub type Records {
  pub readonly complaints: Map<Text, Complaint> = Map(),
  pub readonly exemptions: Exemptions = Exemptions(),
  pub readonly delistings: Set<Delisting> = Set(),
  pub readonly skipped: Skipped = Skipped {},
  latest_complaint: Latest? = none,
  latest_delisting: Latest? = none,
}
  claim every _, complaint in @complaints {
    @latest_complaint is some(latest) and complaint.day <= latest.day
  }

// The kinds of line that have a date, as a warning names them.
pub type Dated = complaints | delistings

// The latest date on any line of one kind, and the first such line with that date.
pub data Latest { day: Day, line_number: Int }

fn latest_with(latest: Latest?, day: Day, line_number: Int) -> Latest {
  if latest is some(known) and known.day >= day { known } else { Latest { day, line_number } }
}

fn Records.latest(self, kind: Dated) -> Latest? {
  match kind {
    :complaints => @latest_complaint
    :delistings => @latest_delisting
  }
}

// Returns this file's exemptions and delistings, with another file's complaints. When a reload
// would list nobody, that shows whether they'd have freed everyone anyway, or complaints have been
// lost.
pub fn Records.with_complaints_of(self, other: Records) -> Records {
  Records { ..self, complaints: other.complaints, latest_complaint: other.latest_complaint }
}

pub data FutureDated { count: Int, latest: Latest }

// Returns none if nothing of that kind is dated after `today`.
pub fn Records.future_dated(self, kind: Dated, today: Day) -> FutureDated? {
  claim if result is some(future) {
    future.count == match kind {
      :complaints => @complaints.values().count(complaint => complaint.day > today)
      :delistings => @delistings.keys().count(delisting => delisting.day > today)
    }
  }

  latest = try @latest(kind)
  if latest.day <= today { return none }
  count = match kind {
    :complaints => @complaints.count((_, complaint) => complaint.day > today)
    :delistings => @delistings.count(delisting => delisting.day > today)
  }

  FutureDated { count, latest }
}

// What can be wrong with a line.
pub table Mistake | message: Str {
  unknown_line    | "expected `complaint ID DATE ADDRESS CATEGORY`, `exempt NETWORK` or `delist DATE NETWORK`"
  bad_id          | "the id must be UTF-8 text"
  bad_date        | "the date must be a real one, written as YYYY-MM-DD"
  bad_address     | "the address must be a single IPv4 or IPv6 address"
  bad_category    | "the category must be spam, spamtrap, phishing or malware"
  bad_network     | "expected an address, or a network with no bits set after its prefix"
  bad_line_ending | "a line must end with LF or CR LF, and not with CR alone"
  cut_short       | "the last line must end with LF; the file may be cut short"
  reused_id       | "an earlier line gives this id to a different complaint"
}

pub data BadLine { number: Int, mistake: Mistake }

pub BadLine is Shown {
  fn text(self) -> LogLine { "line {@number}: {system.unquoted_line(@mistake.message)}" }
}

// The file has nothing but white space and byte order marks, so no line is to blame.
pub data EmptyFile {}

pub EmptyFile is Shown {
  fn text(self) -> LogLine {
    "the file is empty; to clear the list, leave a comment in it"
  }
}

const max_skipped_lines_named = 10

// The complaint lines that have a bad field. All are counted, and the first few are kept.
pub data Skipped { count: Int = 0, first_lines: List<BadLine> = [] }

fn Skipped.add(edit self, line: BadLine) {
  @count += 1
  if @first_lines.size < max_skipped_lines_named { @first_lines.push(line) }
}

fn Records.add_complaint(edit self, id: Str, complaint: Complaint, line_number: Int) fails Mistake {
  // A complaint that's loaded again changes nothing, and a new one changes no other.
  claim if (old @complaints).has(id) { identical(self, old self) }
  claim if succeeds { @complaints.get(id) == complaint }
  claim every other: Text {
    other == id or @complaints.get(other) == (old @complaints).get(other)
  }

  claim fails == ((old @complaints).get(id) is some(earlier) and earlier != complaint)

  if @complaints.get(id) is some(earlier) {
    if earlier != complaint { fail :reused_id }
  } else {
    @complaints[id] = complaint
    @latest_complaint = latest_with(@latest_complaint, complaint.day, line_number)
  }
}

fn Records.add_delisting(edit self, delisting: Delisting, line_number: Int) {
  @delistings.add(delisting)
  @latest_delisting = latest_with(@latest_delisting, delisting.day, line_number)
}

// Returns the complaint, after its id as text.
fn parse_complaint(id: [u8], date: [u8], address: [u8], category: [u8]) -> (Str, Complaint)
    fails Mistake {
  claim succeeds == (spelled_complaint(id, date, address, category) is not none)
  claim if succeeds {
    result.0 == id and result.1 == spelled_complaint(id, date, address, category)
  }

  claim if fails mistake { first_bad_field(id, date, address, category) == mistake }

  id_text = id.utf8() else fail :bad_id
  complaint = Complaint {
    day: (time.Date.parse(date) else fail :bad_date).day_number(),
    address: forms.canonical(addr.parse(address) else fail :bad_address),
    category: Category.all.first_where(each => each.name == category) else fail :bad_category,
  }

  (id_text, complaint)
}

fn parse_delisting(date: [u8], network: [u8]) -> Delisting fails Mistake {
  claim succeeds == (spelled_delisting(date, network) is not none)
  claim if succeeds {
    spelled_delisting(date, network) is some((day, written))
      and result == Delisting { day, network: forms.canonical_network(written) }
  }

  Delisting {
    day: (time.Date.parse(date) else fail :bad_date).day_number(),
    network: forms.canonical_network(addr.parse_net(network) else fail :bad_network),
  }
}

// Files that have been joined may each begin with a byte order mark.
fn without_mark(line: [u8]) -> [u8] { line.strip_prefix("\u{feff}") else line }

// A text's lines, each without its LF and its byte order mark. They're found one at a time, since a
// list of them could take many times the memory that the text does.
type Lines { parts: ByteParts }

fn Lines.new(text: [u8]) -> Lines {
  claim result.remaining() == lines_of(text)

  Lines { parts: text.split('\n') }
}

spec fn Lines.remaining(self) -> List<List<u8>> {
  @parts.remaining().map(line => line.strip_prefix("\u{feff}") else line)
}

Lines is Iterator {
  fn next(edit self) -> [u8]? {
    claim if result is some(line) {
      (old self).remaining() == [line] + @remaining()
    } else {
      (old self).remaining().size == 0
    }

    without_mark(try @parts.next())
  }
}

// An editor shows a new line after a lone CR, but a comment would run on past it.
fn has_lone_cr(line: [u8]) -> Bool { line.trim().has('\r') }

fn words_before_comment(line: [u8]) -> List<[u8]> {
  claim result == fields_of(line)

  var words = line.words().list()
  words.truncate(words.find_where(word => word.starts_with("#")) else words.size)
  words
}

// What a line is. A complaint's fields have been read, since they decide whether it's skipped.
type LineKind =
  | blank
  | complaint(id: Str, complaint: Complaint)
  | skipped(Mistake)
  | exemption(network: [u8])
  | delisting(date: [u8], network: [u8])
  | unknown

// This and `add_line` run for every line, and a load is a few percent slower if they aren't inline.
inline fn kind_of(words: [[u8]]) -> LineKind {
  match words {
    [] => :blank
    ["complaint", id, date, address, category] => {
      (id_text, complaint) = parse_complaint(id, date, address, category) catch mistake {
        return :skipped(mistake)
      }

      :complaint(id_text, complaint)
    }
    ["exempt", network] => :exemption(network)
    ["delist", date, network] => :delisting(date, network)
    else => :unknown
  }
}

inline fn Records.add_line(edit self, line: [u8], number: Int) fails Mistake {
  // No line undoes an earlier one.
  claim every address: Addr {
    if (old @exemptions).covers(address) { @exemptions.covers(address) }
  }

  claim every id, complaint in old @complaints { @complaints.get(id) == complaint }

  // A line adds just what it says.
  claim if succeeds {
    every address: Addr {
      @exemptions.covers(address) == ((old @exemptions).covers(address) or exempts(line, address))
    }
  }

  claim every id, complaint in @complaints {
    (old @complaints).get(id) == complaint or reports(line, id, complaint)
  }

  claim if succeeds and complaint_on(line) is not none {
    any id, complaint in @complaints { reports(line, id, complaint) }
  }

  claim if succeeds {
    every delisting: Delisting {
      @delistings.has(delisting) == ((old @delistings).has(delisting) or grants(line, delisting))
    }
  }

  claim if succeeds {
    every kind: Dated {
      earlier = (old self).latest(kind)
      @latest(kind)
        == if date_on(line, kind) is some(day) {
          latest_with(earlier, day, number)
        } else {
          earlier
        }
    }
  }

  claim if succeeds {
    if bad_field_on(line) is some(mistake) {
      @skipped.count == old @skipped.count + 1
        and @skipped.first_lines
          == old @skipped.first_lines
            + if old @skipped.first_lines.size < 10 { [BadLine { number, mistake }] } else { [] }
    } else {
      @skipped == old @skipped
    }
  }

  claim succeeds
    == (is_allowed(line) and every id, earlier in old @complaints {
      id != id_on(line) or complaint_on(line) is none or complaint_on(line) == earlier
    })

  if has_lone_cr(line) { fail :bad_line_ending }

  words = words_before_comment(line)
  match kind_of(words) {
    :blank => {}
    :complaint(id, complaint) => @add_complaint(id, complaint, number)
    :skipped(mistake) => @skipped.add(BadLine { number, mistake })
    :exemption(network) => @exemptions.add(addr.parse_net(network) else fail :bad_network)
    :delisting(date, network) => @add_delisting(parse_delisting(date, network), number)
    :unknown => fail :unknown_line
  }
}

// Judges each line by itself and the earlier ones, so it accepts a text that's empty or cut short.
// The text needn't be UTF-8, so that a stray byte only affects its own line.
pub fn parse_lines(text: [u8]) -> Records fails BadLine {
  claim succeeds == is_valid(lines_of(text))
  claim if succeeds { has_exemptions_of(result, lines_of(text)) }
  claim if succeeds { has_complaints_of(result, lines_of(text)) }
  claim if succeeds { has_delistings_of(result, lines_of(text)) }
  claim if succeeds { has_latest_of(result, lines_of(text)) }
  claim if succeeds { has_skipped_of(result, lines_of(text)) }
  claim never panics
  claim terminates

  spec lines = lines_of(text)
  var records = Records {}, number = 0
  for line in Lines(text) {
    invariant 0 <= number <= lines.size and _rest.remaining() == lines[number..]
    invariant is_valid(lines[..number])  // A mistake would have ended the loop.

    // The records have just what the lines so far say.
    invariant has_exemptions_of(records, lines[..number])
    invariant has_complaints_of(records, lines[..number])
    invariant has_delistings_of(records, lines[..number])  // A repeated line adds nothing.
    invariant has_latest_of(records, lines[..number])      // A tie keeps the earlier line.
    invariant has_skipped_of(records, lines[..number])     // A repeated line counts each time.

    prove line == lines[number]
    number += 1
    records.add_line(line, number) catch mistake { fail BadLine { number, mistake } }
  }

  records
}

// Like `parse_lines`, but refuses a file that's empty, or cut inside its last line.
pub fn parse_whole_file(text: [u8]) -> Records {
  claim succeeds == (is_whole_file(text) and is_valid(lines_of(text)))
  claim if succeeds { identical(result, parse_lines(text)) }

  if text.utf8() is some(decoded) and decoded.is_blank() { fail EmptyFile {} }
  if text.ends_with("\n") { return parse_lines(text) }

  // A mistake on an earlier line is named instead.
  earlier = text[..(text.find_last('\n') else -1) + 1]
  _ = parse_lines(earlier)
  last_line = without_mark(text[earlier.size..])
  fail BadLine {
    number: earlier.count(byte => byte == '\n') + 1,
    mistake: if has_lone_cr(last_line) { :bad_line_ending } else { :cut_short },
  }
}

// Returns the line's five words with a space between each, or none if it isn't skipped.
fn skipped_wording(line: [u8]) -> List<u8>? {
  claim (result is none) == (bad_field_on(line) is none)
  claim if result is some(joined) { joined == wording_of(line) }

  words = words_before_comment(line)
  if kind_of(words) is :skipped(_) { words.join(" ") } else { none }
}

fn skipped_wordings(text: [u8]) -> Set<List<u8>> {
  claim every wording: List<u8> {
    result.has(wording) == is_skipped_in(wording, lines_of(text))
  }

  spec lines = lines_of(text)
  spec var done = 0
  var wordings = Set<List<u8>>()
  for line in Lines(text) {
    invariant 0 <= done <= lines.size and _rest.remaining() == lines[done..]
    invariant every wording: List<u8> {
      wordings.has(wording) == is_skipped_in(wording, lines[..done])
    }

    if skipped_wording(line) is some(wording) { wordings.put(wording) }
    spec done += 1
  }

  wordings
}

// Few reloads need to ask, so this reads both texts again, and `parse_lines` keeps no skipped
// words.
pub fn has_newly_skipped_line(text: [u8], text_in_use: [u8]) -> Bool {
  claim result == not skips_nothing_new(lines_of(text), lines_of(text_in_use))
  claim never panics
  claim terminates

  known = skipped_wordings(text_in_use)
  spec lines = lines_of(text)
  spec var done = 0
  for line in Lines(text) {
    invariant 0 <= done <= lines.size and _rest.remaining() == lines[done..]

    // A newly skipped line would have ended the loop.
    invariant skips_nothing_new(lines[..done], lines_of(text_in_use))

    if skipped_wording(line) is some(wording) and not known.has(wording) { return true }
    spec done += 1
  }

  false
}
