// These tests run the real main on a simulated network and clock.
import sim
import tasks
import server/scenarios { checkpoint, run_command, send_sigterm, udp_connect_to, write_bytes }
import ./client { name_of }
import ./scenes/messages {
  bad_category, bad_date, bad_network, cut_short, empty_file, emptying_refusal, lone_cr,
  not_reloaded, one_fresh_malware, reused_id, unknown_line, warnings_for_one_skip,
}
import ./scenes/samples {
  complaints_about, dated_today, day, latin1, mistyped_year, numbered, one_of_each, second_sender,
  two_senders, unknown_category,
}
import ./scenes/server {
  append_in_place, arguments, expect_listed, expect_refused, expect_unlisted, explain, look_up,
  reload_with, rename_into_place, send, send_sighup, set_clock, warnings_since, with_server,
  write_in_place,
}

with scenarios

test "the server outlasts junk, and stops cleanly when it's told to" {
  with_server("# none\n", _ => {
    expect send([1, 2, 3]).is_empty()
    var padded = client.query("2.0.0.127.bl.example", client.a)
    padded.grow_to(4096, 0)
    expect client.summary(send(padded)) == "127.0.0.2"
    padded.push(0)
    expect send(padded).is_empty()
    expect look_up("127.0.0.2") == "127.0.0.2"
    since = checkpoint()
    send_sigterm()
    expect since.exit_codes() == [0]
  })
}

test "a zone has to be a domain, with room for an IPv6 address" {
  scenarios.run(main, autostart: false, () => {
    for name in ["a..b", ".", "a/b", "x".repeat(64), "x.".repeat(94) + "xx"] {
      result = run_command(arguments.replace("BL.example.", name))
      expect result.exit_code == 2 and result.stderr.contains("must be a domain")
    }
  })
}

test "the server doesn't start if its file is missing or has a mistake" {
  scenarios.run(main, autostart: false, () => {
    expect run_command(arguments).exit_code == 2
    write_in_place("\ndelist yesterday 192.0.2.1\n")
    result = run_command(arguments)
    expect result.exit_code == 2 and result.stderr.contains("line 2: {bad_date}")
  })
}

test "changes to the file are taken up, and reading it again adds nothing" {
  with_server(one_of_each, _ => {
    reload_with("{one_of_each}exempt 192.0.2.4\n")
    expect look_up("192.0.2.4") == "NXDOMAIN"
    expect explain("192.0.2.1").starts_with("spam: 3 complaints ")

    write_in_place("{one_of_each}complaint a4 2027-01-06 192.0.2.1 spam\n")
    scenarios.wait(5s)
    expect look_up("192.0.2.4") == "127.0.0.5"
    expect explain("192.0.2.1").starts_with("spam: 4 complaints ")
  })
}

test "a server that can't listen has taken up no file, and gives no warnings" {
  with_server(mistyped_year + unknown_category, _ => {
    result = run_command(arguments)
    expect result.exit_code == 1 and not result.stderr.contains("future")
    expect not result.stderr.contains("skipped")
  })
}

type Mishap = mistyped | every_date_spoiled | carriage_returns | not_utf8 | emptied | removed

test "the last good file stays in use, and keeps aging, until a bad one is mended" {
  with_server(one_of_each, _ => {
    scenarios.wait(5s)
    since = checkpoint()
    match each(Mishap.all) {
      :mistyped => write_in_place("exempt 192.0.2.4\nexempt everyone\n")
      :every_date_spoiled => write_in_place(one_of_each.replace("-", "/"))
      :carriage_returns => write_in_place("# January\n{one_of_each}".replace("\n", "\r"))
      :not_utf8 => write_in_place([0xff, '\n'])
      :emptied => write_in_place("")
      :removed => scenarios.remove_file("records.txt")
    }

    scenarios.wait(5s)
    expect since.was_logged("reload")
    set_clock("2027-01-09T00:00:00Z")
    expect look_up("192.0.2.4") == "127.0.0.5" and look_up("192.0.2.1") == "NXDOMAIN"

    write_in_place("# no complaints\n")
    scenarios.wait(10s)
    expect look_up("192.0.2.4") == "NXDOMAIN"
  })
}

test "lookups that race with a reload and a new date see one whole file, and don't undo the reload" {
  file = complaints_about(numbered("192.0.2.", 6))
  with_server(file, _ => {
    for index in 0..3 { udp_connect_to("client-{index}", 8090) }
    set_clock("2027-01-07T00:00:00Z")

    // The simulation may freeze the whole server at a file operation, for longer than a client
    // waits.
    sim.set_max_delay(100ms)
    simulate(only: [], () => {
      _ = tasks.all(
        () => scenarios.reload_config([("records.txt", file + "exempt 192.0.2.6\n")]),
        () => tasks.map_index(3, index => {
          reply = write_bytes("client-{index}", client.query(name_of("192.0.2.99"), client.txt), 1s)
          text = client.summary(reply.bytes())
          expect [5, 6].any(count => text.contains(": {count} complaints about {count} listed"))
        }),
      )
    })

    scenarios.wait(1s)
    expect look_up("192.0.2.6") == "NXDOMAIN"
  })
}

const malformed_delistings: List<(Text, Text)> = [
  ("delist 192.0.2.7", unknown_line),
  ("delist 2027-02-30 192.0.2.7", bad_date),
  ("delist 2027-01-06 192.0.2.7/24", bad_network),
]

test "a malformed delisting stops the server from starting, and isn't taken up on a reload" {
  (line, reason) = each(malformed_delistings)
  with_server(dated_today, _ => {
    expect_refused("{line}\n", "line 1: {reason}")
    scenarios.wait(5s)
    expect explain("192.0.2.7") == one_fresh_malware
  })
}

const other_mistakes: List<(Text, Text)> = [
  ("complaint c 2027-01-06 spam", unknown_line),
  ("complaint c 2027-01-06 192.0.2.7 spam twice", unknown_line),
  ("complain c 2027-01-06 192.0.2.7 spam", unknown_line),
  ("exempt 192.0.2.7/24", bad_network),
  ("delist 2027-02-30 192.0.2.7", bad_date),
  ("complaint a 2027-01-06 192.0.2.8 malware", reused_id),
]

test "any other mistake still refuses the file, and no line is reported as skipped" {
  (line, reason) = each(other_mistakes)
  with_server(complaints_about(["192.0.2.99"]), start => {
    expect_refused("{dated_today}{unknown_category}{line}\n", "line 3: {reason}")
    scenarios.wait(5s)
    expect warnings_since(start).is_empty()
    expect look_up("192.0.2.99") == "127.0.0.5" and look_up("192.0.2.7") == "NXDOMAIN"
  })
}

test "a reload is refused if skipping would empty the list, until that list has run out" {
  rest = each(
    "",
    "exempt 192.0.2.8\n",
    "complaint old 2026-01-06 192.0.2.8 malware\n",
    "complaint light 2027-01-06 192.0.2.7 spam\n",
    "complaint test 2027-01-06 127.0.0.2 malware\n",
  )
  with_server(dated_today, start => {
    reload_with(unknown_category + rest)
    scenarios.wait(10s)
    expect start.was_logged(emptying_refusal(1, bad_category, 1))
    expect warnings_since(start).is_empty() and explain("192.0.2.7") == one_fresh_malware

    set_clock("{day(8)}T00:00:00Z")
    scenarios.wait(2m)
    expect warnings_since(start) == warnings_for_one_skip(1)
  })
}

test "an old delisting doesn't let skipping empty the list of a sender who has relapsed" {
  delisting = "delist {day(-1)} 192.0.2.7\n"
  with_server(delisting + dated_today, start => {
    reload_with(delisting + unknown_category)
    scenarios.wait(10s)
    expect warnings_since(start).is_empty() and explain("192.0.2.7") == one_fresh_malware
  })
}

test "a skipped line doesn't hold back a file that frees the last sender, or lists another" {
  rest = each(
    "{dated_today}exempt 192.0.2.7\n",
    "{dated_today}delist 2027-01-06 192.0.2.7\n",
    "exempt 192.0.2.7\n",
    "complaint c 2027-01-06 192.0.2.8 malware\n",
  )
  with_server(dated_today, start => {
    reload_with(unknown_category + rest)
    scenarios.wait(10s)
    expect warnings_since(start) == warnings_for_one_skip(1)
    expect_unlisted("192.0.2.7")
  })
}

test "a file of nothing but skipped lines is taken up where there's no list to empty" {
  with_server(unknown_category, start => {
    scenarios.wait(10s)
    expect warnings_since(start) == warnings_for_one_skip(1)
    expect_unlisted("192.0.2.7")
  })
}

test "a list that's already empty isn't kept from a file with skipped lines" {
  with_server(each("# none yet\n", "{dated_today}exempt 192.0.2.7\n"), start => {
    reload_with(unknown_category)
    scenarios.wait(10s)
    expect warnings_since(start) == warnings_for_one_skip(1)
  })
}

test "a file that's cut inside a line is refused, until that line is finished" {
  with_server(two_senders + "exempt 192.0.2.7\n", _ => {
    for last in [
      "complaint c 2027-01-06 192.0.2.9 malw",
      "exem",
      "# our rel",
      "exempt 192.0.0.0/2",
    ] {
      expect_refused(two_senders + last, "line 3: {cut_short}")
      expect_listed("192.0.2.8", "127.0.0.5", one_fresh_malware)
      expect_unlisted("192.0.2.7")
    }

    write_in_place(two_senders + "exempt 192.0.0.0/24\r\n")
    scenarios.wait(5s)
    expect_listed("192.0.2.7", "127.0.0.5", one_fresh_malware)
    expect_listed("192.0.2.8", "127.0.0.5", one_fresh_malware)
  })
}

test "only an earlier line's mistake, or a lone CR, is named in place of a cut" {
  with_server(dated_today, _ => {
    expect_refused("exempt everyone\nexem", "line 1: {bad_network}")
    expect_refused("# January\rexempt 192.0.2.7\r", "line 1: {lone_cr}")
    expect_refused("exempt 192.0.2.7\r", "line 1: {cut_short}")
    expect_refused("{unknown_category}exem", "line 2: {cut_short}")
    expect_refused("{dated_today}complaint a 2027-01-06 192.0.2.8 spam", "line 2: {cut_short}")
  })
}

test "a file of white space and byte order marks is refused as empty, however it ends" {
  contents =
    each("", "\n", " \r\n", "\u{feff}", "\n\t", " \u{feff}\u{feff}\r\u{feff}\n", "\u{a0}\u{b}\n")
  with_server(dated_today, _ => {
    expect_refused(contents, empty_file)
    expect_listed("192.0.2.7", "127.0.0.5", one_fresh_malware)
  })
}

test "a file of just a comment lists nobody, at startup and on a reload" {
  with_server("# none\n", _ => {
    expect_unlisted("192.0.2.7")
    reload_with(two_senders)
    expect look_up("192.0.2.7") == "127.0.0.5"
    reload_with("# none\n")
    expect_unlisted("192.0.2.7")
    expect_unlisted("192.0.2.8")
  })
}

test "a renamed file is taken up at the next check, and one that's edited at the check after" {
  is_renamed = each(false, true)
  with_server(dated_today, start => {
    scenarios.wait(3s)
    if is_renamed {
      rename_into_place(second_sender)
    } else {
      write_in_place(second_sender)
      scenarios.wait(2s)
    }

    expect start.log_lines().is_empty()
    scenarios.wait(2s)
    expect start.log_lines() == ["reload: done"] and look_up("192.0.2.8") == "127.0.0.5"
  })
}

test "a refused file is tried again after 2, 4 and 8 seconds, and so on up to a minute" {
  with_server(dated_today, start => {
    reload_with("exempt everyone\n")
    scenarios.wait(15s)
    expect start.log_lines() == List.filled(4, "{not_reloaded}: --records: line 1: {bad_network}")
    scenarios.wait(5m)
    since = checkpoint()
    scenarios.wait(61s)
    expect since.was_logged(not_reloaded)
  })
}

test "a file that has shrunk to less than half is taken up with a warning" {
  with_server(two_senders + two_senders, start => {
    reload_with(two_senders)
    reload_with("# none\n")
    expect start.log_lines() == [
      "reload: done",
      "reload: done",
      "reload: WARNING: records.txt had 82 bytes and now has 7. Was it truncated?",
    ]
  })
}

test "a file that's being rewritten in place isn't taken up until the writer pauses" {
  seconds = each(6, 30)
  with_server(dated_today + "exempt 192.0.2.7\n", start => {
    scenarios.wait(4s)
    var file = copy two_senders
    for _ in 0..2 * seconds {
      write_in_place(file)
      scenarios.wait(500ms)
      expect look_up("192.0.2.7") == "NXDOMAIN"
      file += "# more to come\n"
    }

    expect start.log_lines().count(line => line.contains("a file keeps changing"))
      == if seconds == 6 { 0 } else { 1 }
    write_in_place(file + "exempt 192.0.2.7\n")
    scenarios.wait(5s)
    expect look_up("192.0.2.7") == "NXDOMAIN" and look_up("192.0.2.8") == "127.0.0.5"
  })
}

test "a file that only grows is taken up while the appends go on" {
  with_server(dated_today, _ => {
    scenarios.wait(4s)
    append_in_place("exempt 192.0.2.7\n")
    for count in 1..=7 {
      scenarios.wait(1s)
      append_in_place("complaint n{count} 2027-01-06 10.0.{count}.1 malware\n")
    }

    expect_unlisted("192.0.2.7")
    expect look_up("10.0.1.1") == "127.0.0.5"
  })
}

// Each kind of edit but an append drops the file's earlier lines.
type Edit = appended | rewritten | rewritten_with_sighup
type Tenths = Int where 1 <= it <= 19  // of a second, which is too short for a pause
type EditCount = Int where 1 <= it <= 12
data Burst { kind: Edit, count: EditCount, gap: Tenths }
type Bursts = List<Burst> where it.size <= 6

// Each edit adds a sender, and `due` is when it has to be listed by, or none if it mustn't be yet.
data Addition { address: Text, due: Int? }

test "with no pause in the edits, what extends the file in use is soon listed, and nothing else is" (
  bursts: Bursts,
) {
  set_time_limit(120s)
  with_server(dated_today, _ => {
    var additions = List<Addition>(), extends_file_in_use = true, edit_count = 0
    for burst in bursts {
      for _ in 0..burst.count {
        edit_count += 1
        address = "10.0.{edit_count}.1"
        line = complaints_about([address])
        longer_file = line + "# padding\n".repeat(10 * edit_count)
        match burst.kind {
          :appended => append_in_place(line)
          :rewritten => write_in_place(longer_file)
          :rewritten_with_sighup => reload_with(longer_file)
        }

        if burst.kind is not :appended {
          additions.clear()
          extends_file_in_use = burst.kind is :rewritten_with_sighup
        }

        due: Int? = if extends_file_in_use { scenarios.now() + 2500 } else { none }
        additions.push(Addition { address, due })
        scenarios.wait(100ms * burst.gap)
        if additions.last_where(added => added.due is some(time) and time <= scenarios.now())
            is some(added) {
          expect look_up(added.address) == "127.0.0.5"
        }

        if not extends_file_in_use { expect look_up(additions[0].address) == "NXDOMAIN" }
      }
    }

    scenarios.wait(5s)
    expect additions.all(added => look_up(added.address) == "127.0.0.5")
  })
}

const impossible_date = "complaint z 2027-02-30 203.0.113.9 spam"

test "a line that's already being skipped doesn't hold back a file that clears the list" {
  (file, warnings) = each(
    (
      "{second_sender}{impossible_date} # still to mend\nexempt 192.0.2.8\n",
      "skipped line 2: {bad_date}\nskipped complaint lines: 1",
    ),
    (
      "{impossible_date}\n".repeat(2),
      "skipped line 1: {bad_date}\nskipped line 2: {bad_date}\nskipped complaint lines: 2",
    ),
  )
  with_server("{two_senders}{impossible_date}\n", _ => {
    since = checkpoint()
    rename_into_place(file)
    scenarios.wait(5s)
    expect warnings_since(since).join("\n") == warnings
    expect_unlisted("192.0.2.7")
    expect_unlisted("192.0.2.8")
  })
}

test "a newly skipped line can't empty the list, however often the file is tried" {
  (before, refusal) = each(
    ("", emptying_refusal(1, bad_category, 1)),
    ("{impossible_date}\n", emptying_refusal(1, bad_date, 2)),
  )
  with_server("{dated_today}{impossible_date}\n", start => {
    rename_into_place(before + "complaint a 2027-01-06 192.0.2.7 Malware\n")
    scenarios.wait(5s)
    expect start.was_logged(refusal)
    since = checkpoint()
    send_sighup()
    scenarios.wait(100ms)
    expect since.was_logged(refusal)
    expect_listed("192.0.2.7", "127.0.0.5", one_fresh_malware)
  })
}

// Each differs from the first in one word, and the last two only in a byte that isn't UTF-8.
const bad_words: List<Text> = [
  "complaint z 2027-02-30 203.0.113.9 spam",
  "complaint z 2027-02-31 203.0.113.9 spam",
  "complaint z 2027-02-30 ::ffff:203.0.113.9 spam",
  "complaint z 2027-02-30 203.0.113.9 Spam",
  "complaint é 2027-02-30 203.0.113.9 spam",
  "complaint è 2027-02-30 203.0.113.9 spam",
]

type BadWordsIndex = Int where 0 <= it < 6
type Layout = plain | tabbed | marked | with_comment | commented_out
data BadEntry { words: BadWordsIndex, layout: Layout }
type BadEntries = List<BadEntry> where it.size <= 3

// A file that says this about one sender, and has these bad lines.
type Standing = accused | not_named | exempted
data Draft { standing: Standing, bad_entries: BadEntries }

fn Draft.file(self) -> List<u8> {
  first_line: Text = match @standing {
    :accused => dated_today
    :not_named => "# none\n"
    :exempted => "exempt 192.0.2.7\n"
  }

  bad_lines = @bad_entries.map(entry => {
    words = bad_words[entry.words]
    match entry.layout {
      :plain => latin1("{words}\n")
      :tabbed => latin1(" {words.replace(" ", " \t")}\r\n")
      :marked => concat(["\u{feff}", latin1("{words}\n")])
      :with_comment => latin1("{words} # to mend\n")
      :commented_out => latin1("# {words}\n")
    }
  })

  latin1(first_line) + bad_lines.flatten()
}

fn Draft.skipped_words(self) -> Set<BadWordsIndex> {
  Set.of(@bad_entries.filter(entry => entry.layout is not :commented_out).map(entry => entry.words))
}

test "a reload is refused just when it would empty the list and has a newly skipped line" (
  first: Draft,
  drafts: List<Draft>,
) {
  set_time_limit(120s)
  with_server(first.file(), _ => {
    var in_use = copy first
    for draft in drafts {
      is_refused = in_use.standing is :accused
        and draft.standing is :not_named
        and not in_use.skipped_words().has_all(draft.skipped_words())
      if not is_refused { in_use = draft }

      since = checkpoint()
      reload_with(draft.file())
      expect since.was_logged("the file would empty the list") == is_refused
      expect since.was_logged("reload: done") == not is_refused
      expect (look_up("192.0.2.7") == "127.0.0.5") == (in_use.standing is :accused)
    }
  })
}
