// What a file's text means, stated plainly for the claims in records.stet.
part of records

spec fn lines_of(text: [u8]) -> List<List<u8>> {
  (text.strip_prefix("\u{feff}") else text).parts('\n')
}

// A line's words, up to any comment.
spec fn fields_of(line: [u8]) -> List<List<u8>> {
  words = line.word_list()
  words[..words.find_where(word => word.starts_with("#")) else words.size]
}

spec fn exemption_on(line: [u8]) -> Net? {
  opaque

  ["exempt", network] = fields_of(line) else return none
  (first, bits) = addr.parsed_cidr(network) else return none
  if addr.is_network_start(first, bits) { Net.new(first, bits) } else { none }
}

spec fn id_on(line: [u8]) -> [u8] {
  opaque

  fields_of(line).get(1) else []
}

spec fn complaint_on(line: [u8]) -> Complaint? {
  opaque

  ["complaint", _, date, address, category] = fields_of(line) else return none
  spelled_complaint(date, address, category)
}

spec fn spelled_complaint(date: [u8], address: [u8], category: [u8]) -> Complaint? {
  day = time.parsed_date(date) else return none
  sender = addr.parse_spec(address) else return none
  kind = Category.all.first_where(each => each.name == category) else return none
  Complaint { day: day.day_number(), address: sender.unmapped(), category: kind }
}

spec fn exempts(line: [u8], address: Addr) -> Bool {
  exemption_on(line) is some(network) and network.contains(address)
}

spec fn reports(line: [u8], id: [u8], complaint: Complaint) -> Bool {
  id_on(line) == id and complaint_on(line) == complaint
}

spec fn is_well_formed(line: [u8]) -> Bool {
  opaque

  not line.trim().has('\r')
    and (fields_of(line).size == 0
      or exemption_on(line) is not none
      or complaint_on(line) is not none)
}

spec fn are_in_conflict(line: [u8], other: [u8]) -> Bool {
  id_on(line) == id_on(other)
    and complaint_on(line) is some(one)
    and complaint_on(other) is some(another)
    and one != another
}

spec fn is_valid(lines: [List<u8>]) -> Bool {
  every line in lines {
    is_well_formed(line) and every other in lines { not are_in_conflict(line, other) }
  }
}

// The records have all that the lines say, and nothing else.
spec fn has_exemptions_of(records: Records, lines: [List<u8>]) -> Bool {
  every address: Addr {
    records.exemptions.covers(address) == any line in lines { exempts(line, address) }
  }
}

spec fn has_complaints_of(records: Records, lines: [List<u8>]) -> Bool {
  (every line in lines {
    complaint_on(line) is none
      or any id, complaint in records.complaints { reports(line, id, complaint) }
  })
    and every id, complaint in records.complaints {
      any line in lines { reports(line, id, complaint) }
    }
}
