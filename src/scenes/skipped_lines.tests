// Complaint lines that have a bad field, and bytes that aren't UTF-8.
import server/scenarios
import ./messages {
  bad_address, bad_category, bad_date, bad_id, bad_network, one_fresh_malware, unknown_line,
}
import ./samples { dated_today, day, latin1, second_sender, two_senders }
import ./server {
  expect_listed, expect_refused, expect_unlisted, explain, look_up, reload_with, send_sighup,
  warnings_since, with_server, write_in_place,
}

with scenarios

test "complaints with a bad field are skipped and reported once, and the rest are loaded" {
  file = """
    complaint a 2027-01-06 192.0.2.7 spam
    complaint b 2027-01-06 192.0.2.7 virus
    # from the traps
    complaint c 2027-01-06 192.0.2.7 spamtrap
    complaint d 2027-02-30 192.0.2.7 malware\n
    """
  with_server(file, start => {
    expect_listed(
      "192.0.2.7",
      "127.0.0.3",
      "spamtrap: 2 complaints (weight 1100, threshold 1000); expected to expire on {day(2)}",
    )
    scenarios.wait(10s)
    expect warnings_since(start) == [
      "skipped line 2: {bad_category}",
      "skipped line 5: {bad_date}",
      "skipped complaint lines: 2",
    ]
  })
}

test "a skipped line holds back no new complaint or exemption, and SIGHUP reports it again" {
  file = dated_today + "complaint b 2027-01-06 192.0.2.8 malware\n"
  additions = """
    complaint c 2027-01-06 192.0.2.0/24 spam
    exempt 192.0.2.8
    complaint d 2027-01-06 2001:db8::1 phishing\n
    """
  warnings: List<Text> = ["skipped line 3: {bad_address}", "skipped complaint lines: 1"]
  with_server(file, start => {
    write_in_place(file + additions)
    scenarios.wait(10s)
    expect warnings_since(start) == warnings
    expect_listed("192.0.2.7", "127.0.0.5", one_fresh_malware)
    expect_unlisted("192.0.2.8")
    expect look_up("2001:db8::1") == "127.0.0.4"
    expect explain("2001:db8::1")
      == "phishing: 1 complaint (weight 1500, threshold 1000); expected to expire on {day(5)}"
    send_sighup()
    scenarios.wait(10s)
    expect warnings_since(start) == warnings + warnings
  })
}

test "a skipped line doesn't use up its id, or lengthen a lifetime" {
  file = """
    complaint a 2027-01-05 192.0.2.7 Spam
    complaint a 2027-01-06 192.0.2.7 malware
    complaint a 2027-01-06 192.0.2.256 spam\n
    """
  with_server(file, start => {
    expect_listed("192.0.2.7", "127.0.0.5", one_fresh_malware)
    expect warnings_since(start) == [
      "skipped line 1: {bad_category}",
      "skipped line 3: {bad_address}",
      "skipped complaint lines: 2",
    ]
  })
}

test "the first ten skipped lines are named, and a repeated line counts each time" {
  count = each(10, 11, 12)
  file = dated_today + "complaint b 06/01/2027 mail.example.org virus\n".repeat(count)
  with_server(file, start => {
    named = List.filled_by(10, index => "skipped line {index + 2}: {bad_date}")
    expect warnings_since(start) == named + ["skipped complaint lines: {count}"]
    expect_listed("192.0.2.7", "127.0.0.5", one_fresh_malware)
  })
}

test "skipped lines are reported before future dates, and don't count among them" {
  file = dated_today + """
    complaint b 2099-01-01 192.0.2.7 virus
    complaint c 2072-01-06 192.0.2.7 spam\n
    """
  with_server(file, start => {
    expect warnings_since(start) == [
      "skipped line 2: {bad_category}",
      "skipped complaint lines: 1",
      "future-dated complaints: 1; the latest is 2072-01-06, on line 3",
    ]
  })
}

test "a byte that isn't UTF-8 gets its complaint skipped, and is ignored in a comment" {
  text = dated_today + """
    complaint c 2027-01-06 192.0.2.7 hameçonnage
    complaint d 06-févr-2027 192.0.2.7 spam
    complaint e 2027-01-06 müller.example spam
    complaint é1 2027-01-06 192.0.2.7 spam
    complaint b 2027-01-06 192.0.2.8 malware
    exempt 192.0.2.8 # Müller\n
    """
  file = latin1(text)
  is_reload = each(false, true)
  first_file = if is_reload { latin1(two_senders) } else { file }
  with_server(first_file, start => {
    if is_reload { reload_with(file) }
    expect warnings_since(start) == [
      "skipped line 2: {bad_category}",
      "skipped line 3: {bad_date}",
      "skipped line 4: {bad_address}",
      "skipped line 5: {bad_id}",
      "skipped complaint lines: 4",
    ]
    expect_listed("192.0.2.7", "127.0.0.5", one_fresh_malware)
    expect_unlisted("192.0.2.8")
  })
}

test "an id may be any UTF-8, and other bytes in an exemption are named with their line" {
  with_server("complaint é1 2027-01-06 192.0.2.7 malware\n", _ => {
    expect_refused(latin1("{dated_today}exempt müller.example\n"), "line 2: {bad_network}")
    expect_listed("192.0.2.7", "127.0.0.5", one_fresh_malware)
  })
}

// Where a stray byte goes in a line, and the mistake that it makes there.
table Place         | before: Str                         | word: Str            | after: Str                        | reason: Str {
  id                | "complaint "                        | "c1"                 | " 2027-01-06 192.0.2.9 malware"   | bad_id
  id_and_date       | "complaint "                        | "c1"                 | " 2027-02-30 192.0.2.9 malware"   | bad_id
  date              | "complaint c "                      | "2027-01-06"         | " 192.0.2.9 malware"              | bad_date
  address           | "complaint c 2027-01-06 "           | "192.0.2.9"          | " malware"                        | bad_address
  category          | "complaint c 2027-01-06 192.0.2.9 " | "malware"            | ""                                | bad_category
  comment           | "complaint c 2027-01-06 192.0.2.9 malware #" | " from Ann" | ""                                | ""
  first_word        | ""                                  | "complaint"          | " c 2027-01-06 192.0.2.9 malware" | unknown_line
  sixth_word        | "complaint c 2027-01-06 192.0.2.9 malware " | ""           | "# from Ann"                      | unknown_line
  exemption         | "exempt "                           | "192.0.2.0/24"       | ""                                | bad_network
  delisting_date    | "delist "                           | "2027-01-06"         | " 192.0.2.7"                      | bad_date
  delisting_network | "delist 2027-01-06 "                | "192.0.2.7"          | ""                                | bad_network
}

// None of these is UTF-8 by itself.
type StrayByte = u8 where it >= 0x80

test "wherever a stray byte is, it's judged as part of its own line" (byte: StrayByte, offset: u8) {
  set_time_limit(120s)
  place = each(Place.all)
  var line = concat([place.before, place.word, place.after, "\n"])
  line.insert(place.before.size + offset % (place.word.size + 1), byte)
  file = concat([dated_today, line, second_sender])
  with_server(dated_today, start => {
    match place {
      :id | :id_and_date | :date | :address | :category => {
        reload_with(file)
        expect warnings_since(start)
          == ["skipped line 2: {place.reason}", "skipped complaint lines: 1"]
        expect look_up("192.0.2.8") == "127.0.0.5" and look_up("192.0.2.9") == "NXDOMAIN"
      }
      :comment => {
        reload_with(file)
        expect warnings_since(start).is_empty()
        expect look_up("192.0.2.8") == "127.0.0.5" and look_up("192.0.2.9") == "127.0.0.5"
      }
      else => expect_refused(file, "line 2: {place.reason}")
    }

    expect look_up("192.0.2.7") == "127.0.0.5"
  })
}
