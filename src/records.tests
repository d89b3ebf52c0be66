const line = "complaint case#1 1970-01-11 192.0.2.1 spam"
const complaint: Complaint = Complaint { day: 10, address: :v4(0xc000_0201), category: :spam }

test "comments, blank lines, tabs and a Windows editor's marks are allowed" {
  text = "\u{feff}# January\r\n\r\n  complaint\tcase#1  1970-01-11 192.0.2.1 spam  # from Ann\r\n"
  expect parse_lines(text).complaints == parse_lines("{line}\r\n").complaints
  expect parse_lines(text).complaints.get("case#1") == complaint
  expect parse_lines("").complaints.size == 0
}

test "a complaint that's loaded twice is kept once, however its address is spelled" {
  again = line.replace("192.0.2.1", each("192.0.2.1", "::ffff:192.0.2.1", "::FFFF:c000:201"))
  expect parse_lines("{line}\n{again}").complaints.values() == [complaint]
}

test "files from a Windows editor can be joined, though each begins with a byte order mark" {
  marked = "\u{feff}{line}\r\n"
  joined = parse_lines(marked + marked + "\u{feff}# ours\r\n\u{feff}exempt 192.0.2.1\r\n")
  expect joined.complaints.values() == [complaint] and joined.exemptions.covers(complaint.address)
}

test "complaints that differ only in their ids are separate" {
  expect parse_lines("{line}\n{line.replace("#1", "#2")}").complaints.values()
    == [complaint, complaint]
}

test "a comment can't hide what follows a carriage return, which an editor shows as a new line" {
  hidden = each("# January\r{line}\r", "{line} # from Ann\rexempt 192.0.2.1\n")
  expect parse_lines(hidden) fails BadLine { number: 1, mistake: :bad_line_ending }
}

test "a delisting is kept once for each date and network, however that's spelled" {
  again = each("192.0.2.7/32", "::ffff:192.0.2.7", "64:ff9b::c000:207/128")
  network = addr.parse_net("192.0.2.7") else panic("not a network")
  text = "delist 1970-01-11 192.0.2.7\ndelist 1970-01-12 {again}\ndelist 1970-01-11 {again} # Ann"
  expect parse_lines(text).delistings.keys()
    == [Delisting { day: 10, network }, Delisting { day: 11, network }]
}

test "a mistake is reported with its line" {
  mistakes: List<(Text, Mistake)> = [
    ("complain b 1970-01-11 192.0.2.1 spam", :unknown_line),
    ("complaint 1970-01-11 192.0.2.1 spam", :unknown_line),
    ("complaint b 1970-01-11 192.0.2.1 spam twice", :unknown_line),
    ("complaint b 1970-02-30 192.0.2.1 # spam", :unknown_line),
    ("complaint b 1970-02-30 192.0.2.1\rspam", :bad_line_ending),
    ("exempt 192.0.2.1/24", :bad_network),
    ("exempt 192.0.2.1 192.0.2.2", :unknown_line),
    ("delist 192.0.2.7", :unknown_line),
    ("delist 1970-01-11 192.0.2.7 spam", :unknown_line),
    ("delist 192.0.2.7 1970-01-11", :bad_date),
    ("delist 2027-02-30 192.0.2.7", :bad_date),
    ("delist 1970-01-11 192.0.2.7/24", :bad_network),
    ("complaint case#1 1970-01-12 192.0.2.1 spam", :reused_id),
  ]
  for (bad_line, mistake) in mistakes {
    expect parse_lines("{line}\n\n{bad_line}") fails BadLine { number: 3, mistake }
  }
}

test "a complaint with a bad field is skipped, for the first such field" {
  mistakes: List<(Text, Mistake)> = [
    ("complaint b 1970-02-30 192.0.2.1 spam", :bad_date),
    ("complaint b 1970-01-11 192.0.2.0/24 spam", :bad_address),
    ("complaint b 1970-01-11 192.0.2.1 rude", :bad_category),
    ("complaint b 1970-02-30 192.0.2.0/24 rude", :bad_date),
    ("complaint b 1970-01-11 192.0.2.0/24 rude", :bad_address),
    ("\u{feff}complaint case#1 1970-01-12 192.0.2.1 rude # from Ann\r\n", :bad_category),
  ]
  for (bad_line, mistake) in mistakes {
    loaded = parse_lines("{line}\n\n{bad_line}")
    expect loaded.skipped == Skipped { count: 1, first_lines: [BadLine { number: 3, mistake }] }
    expect loaded.complaints.values() == [complaint]
  }
}
