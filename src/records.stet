// The postmaster's file, and how it's read.
import addr
import time
import ./complaints { Category, Complaint }
import ./exemptions { Exemptions }

// Complaints are kept by their ids, so none can be there twice.
pub type Records {
  pub readonly complaints: Map<Text, Complaint> = Map(),
  pub readonly exemptions: Exemptions = Exemptions(),
}

pub table Mistake | message: Str {
  unknown_line    | "expected `complaint ID DATE ADDRESS CATEGORY` or `exempt NETWORK`"
  bad_date        | "the date must be a real one, written as YYYY-MM-DD"
  bad_address     | "the address must be a single IPv4 or IPv6 address"
  bad_category    | "the category must be spam, spamtrap, phishing or malware"
  bad_network     | "expected an address, or a network with no bits set after its prefix"
  bad_line_ending | "a line must end with LF or CR LF, and not with CR alone"
  reused_id       | "an earlier line gives this id to a different complaint"
}

pub data BadLine { number: Int, mistake: Mistake }

fn Records.add_complaint(edit self, id: Str, complaint: Complaint) fails Mistake {
  // A complaint that's loaded again changes nothing, and a new one changes no other.
  claim if (old @complaints).has(id) { identical(self, old self) }
  claim if succeeds { @complaints.get(id) == complaint }
  claim every other: Text {
    other == id or @complaints.get(other) == (old @complaints).get(other)
  }

  claim fails == ((old @complaints).get(id) is some(earlier) and earlier != complaint)

  if @complaints.get(id) is some(earlier) {
    if earlier != complaint { fail :reused_id }
  } else {
    @complaints[id] = complaint
  }
}

fn parse_complaint(date: Str, address: Str, category: Str) -> Complaint fails Mistake {
  Complaint {
    day: (time.Date.parse(date) else fail :bad_date).day_number(),
    address: (addr.parse(address) else fail :bad_address).unmapped(),
    category: Category.from_name(category) else fail :bad_category,
  }
}

fn Records.add_line(edit self, line: Str) fails Mistake {
  // No line undoes an earlier one.
  claim every address: addr.Addr {
    if (old @exemptions).covers(address) { @exemptions.covers(address) }
  }

  claim every id, complaint in old @complaints { @complaints.get(id) == complaint }

  // An editor shows a new line after a lone CR, but a comment would run on past it.
  if line.trim().has('\r') { fail :bad_line_ending }

  words = line.words().list()
  comment_start = words.find_where(word => word.starts_with("#")) else words.size
  match words[..comment_start] {
    [] => {}
    ["complaint", id, date, address, category] =>
      @add_complaint(id, parse_complaint(date, address, category))
    ["exempt", network] => @exemptions.add(addr.parse_net(network) else fail :bad_network)
    else => fail :unknown_line
  }
}

pub fn parse(text: Str) -> Records fails BadLine {
  var records = Records {}, number = 0
  for line in text.trim_prefix("\u{feff}").split('\n') {
    number += 1
    records.add_line(line) catch mistake { fail BadLine { number, mistake } }
  }

  records
}
