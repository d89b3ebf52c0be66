// Files that are malformed, cut or empty.
import server/scenarios { checkpoint }
import ./messages {
  bad_date, bad_network, cut_short, empty_file, lone_cr, one_fresh_malware, reused_id, unknown_line,
}
import ./samples { complaints_about, dated_today, one_of_each, two_senders, unknown_category }
import ./server {
  expect_listed, expect_refused, expect_unlisted, explain, look_up, reload_with, set_clock,
  warnings_since, with_server, write_in_place,
}

with scenarios

type Mishap = mistyped | every_date_spoiled | carriage_returns | not_utf8 | emptied | removed

test "the last good file stays in use, and keeps aging, until a bad one is mended" {
  with_server(one_of_each, _ => {
    scenarios.wait(5s)
    since = checkpoint()
    match each(Mishap.all) {
      :mistyped => write_in_place("exempt 192.0.2.4\nexempt everyone\n")
      :every_date_spoiled => write_in_place(one_of_each.replace("-", "/"))
      :carriage_returns => write_in_place("# January\n{one_of_each}".replace("\n", "\r"))
      :not_utf8 => write_in_place([0xff, '\n'])
      :emptied => write_in_place("")
      :removed => scenarios.remove_file("records.txt")
    }

    scenarios.wait(5s)
    expect since.was_logged("reload")
    set_clock("2027-01-09T00:00:00Z")
    expect look_up("192.0.2.4") == "127.0.0.5" and look_up("192.0.2.1") == "NXDOMAIN"

    write_in_place("# no complaints\n")
    scenarios.wait(10s)
    expect look_up("192.0.2.4") == "NXDOMAIN"
  })
}

const malformed_delistings: List<(Text, Text)> = [
  ("delist 192.0.2.7", unknown_line),
  ("delist 2027-02-30 192.0.2.7", bad_date),
  ("delist 2027-01-06 192.0.2.7/24", bad_network),
]

test "a malformed delisting stops the server from starting, and isn't taken up on a reload" {
  (line, reason) = each(malformed_delistings)
  with_server(dated_today, _ => {
    expect_refused("{line}\n", "line 1: {reason}")
    scenarios.wait(5s)
    expect explain("192.0.2.7") == one_fresh_malware
  })
}

const other_mistakes: List<(Text, Text)> = [
  ("complaint c 2027-01-06 spam", unknown_line),
  ("complaint c 2027-01-06 192.0.2.7 spam twice", unknown_line),
  ("complain c 2027-01-06 192.0.2.7 spam", unknown_line),
  ("exempt 192.0.2.7/24", bad_network),
  ("delist 2027-02-30 192.0.2.7", bad_date),
  ("complaint a 2027-01-06 192.0.2.8 malware", reused_id),
]

test "any other mistake still refuses the file, and no line is reported as skipped" {
  (line, reason) = each(other_mistakes)
  with_server(complaints_about(["192.0.2.99"]), start => {
    expect_refused("{dated_today}{unknown_category}{line}\n", "line 3: {reason}")
    scenarios.wait(5s)
    expect warnings_since(start).is_empty()
    expect look_up("192.0.2.99") == "127.0.0.5" and look_up("192.0.2.7") == "NXDOMAIN"
  })
}

test "a file in UTF-16 is refused" {
  var file: List<u8> = [0xff, 0xfe]
  for byte in dated_today.bytes { file.put_le16(byte) }
  with_server(dated_today, _ => {
    expect_refused(file, "line 1: {unknown_line}")
    expect_listed("192.0.2.7", "127.0.0.5", one_fresh_malware)
  })
}

test "a file that's cut inside a line is refused, until that line is finished" {
  with_server(two_senders + "exempt 192.0.2.7\n", _ => {
    for last in [
      "complaint c 2027-01-06 192.0.2.9 malw",
      "exem",
      "# our rel",
      "exempt 192.0.0.0/2",
    ] {
      expect_refused(two_senders + last, "line 3: {cut_short}")
      expect_listed("192.0.2.8", "127.0.0.5", one_fresh_malware)
      expect_unlisted("192.0.2.7")
    }

    write_in_place(two_senders + "exempt 192.0.0.0/24\r\n")
    scenarios.wait(5s)
    expect_listed("192.0.2.7", "127.0.0.5", one_fresh_malware)
    expect_listed("192.0.2.8", "127.0.0.5", one_fresh_malware)
  })
}

test "only an earlier line's mistake, or a lone CR, is named in place of a cut" {
  with_server(dated_today, _ => {
    expect_refused("exempt everyone\nexem", "line 1: {bad_network}")
    expect_refused("# January\rexempt 192.0.2.7\r", "line 1: {lone_cr}")
    expect_refused("exempt 192.0.2.7\r", "line 1: {cut_short}")
    expect_refused("{unknown_category}exem", "line 2: {cut_short}")
    expect_refused("{dated_today}complaint a 2027-01-06 192.0.2.8 spam", "line 2: {cut_short}")
  })
}

test "a file of white space and byte order marks is refused as empty, however it ends" {
  contents = each(
    "",
    "\n",
    " \r\n",
    "\u{feff}",
    "\n\t",
    " \u{feff}\u{feff}\r\u{feff}\n",
    "\u{a0}\u{b}\n",
    "\u{200b}\n",
  )
  with_server(dated_today, _ => {
    expect_refused(contents, empty_file)
    expect_listed("192.0.2.7", "127.0.0.5", one_fresh_malware)
  })
}

test "a file of just a comment lists nobody, at startup and on a reload" {
  with_server("# none\n", _ => {
    expect_unlisted("192.0.2.7")
    reload_with(two_senders)
    expect look_up("192.0.2.7") == "127.0.0.5"
    reload_with("# none\n")
    expect_unlisted("192.0.2.7")
    expect_unlisted("192.0.2.8")
  })
}
