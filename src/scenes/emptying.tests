// A newly skipped line mustn't empty a running server's list.
import server/scenarios { checkpoint }
import ./messages {
  bad_category, bad_date, emptying_refusal, one_fresh_malware, warnings_for_one_skip,
}
import ./samples { dated_today, day, latin1, second_sender, two_senders, unknown_category }
import ./server {
  expect_listed, expect_unlisted, explain, look_up, reload_with, rename_into_place, send_sighup,
  set_clock, warnings_since, with_server,
}

with scenarios

test "a reload is refused if skipping would empty the list, until that list has run out" {
  rest = each(
    "",
    "exempt 192.0.2.8\n",
    "complaint old 2026-01-06 192.0.2.8 malware\n",
    "complaint light 2027-01-06 192.0.2.7 spam\n",
    "complaint test 2027-01-06 127.0.0.2 malware\n",
  )
  with_server(dated_today, start => {
    reload_with(unknown_category + rest)
    scenarios.wait(10s)
    expect start.was_logged(emptying_refusal(1, bad_category, 1))
    expect warnings_since(start).is_empty() and explain("192.0.2.7") == one_fresh_malware

    set_clock("{day(8)}T00:00:00Z")
    scenarios.wait(2m)
    expect warnings_since(start) == warnings_for_one_skip(1)
  })
}

test "an old delisting doesn't let skipping empty the list of a sender who has relapsed" {
  delisting = "delist {day(-1)} 192.0.2.7\n"
  with_server(delisting + dated_today, start => {
    reload_with(delisting + unknown_category)
    scenarios.wait(10s)
    expect warnings_since(start).is_empty() and explain("192.0.2.7") == one_fresh_malware
  })
}

test "a skipped line doesn't hold back a file that frees the last sender, or lists another" {
  rest = each(
    "{dated_today}exempt 192.0.2.7\n",
    "{dated_today}delist 2027-01-06 192.0.2.7\n",
    "exempt 192.0.2.7\n",
    "complaint c 2027-01-06 192.0.2.8 malware\n",
  )
  with_server(dated_today, start => {
    reload_with(unknown_category + rest)
    scenarios.wait(10s)
    expect warnings_since(start) == warnings_for_one_skip(1)
    expect_unlisted("192.0.2.7")
  })
}

test "a file of nothing but skipped lines is taken up where there's no list to empty" {
  with_server(unknown_category, start => {
    scenarios.wait(10s)
    expect warnings_since(start) == warnings_for_one_skip(1)
    expect_unlisted("192.0.2.7")
  })
}

test "a list that's already empty isn't kept from a file with skipped lines" {
  with_server(each("# none yet\n", "{dated_today}exempt 192.0.2.7\n"), start => {
    reload_with(unknown_category)
    scenarios.wait(10s)
    expect warnings_since(start) == warnings_for_one_skip(1)
  })
}

const impossible_date = "complaint z 2027-02-30 203.0.113.9 spam"

test "a line that's already being skipped doesn't hold back a file that clears the list" {
  (file, warnings) = each(
    (
      "{second_sender}{impossible_date} # still to mend\nexempt 192.0.2.8\n",
      "skipped line 2: {bad_date}\nskipped complaint lines: 1",
    ),
    (
      "{impossible_date}\n".repeat(2),
      "skipped line 1: {bad_date}\nskipped line 2: {bad_date}\nskipped complaint lines: 2",
    ),
  )
  with_server("{two_senders}{impossible_date}\n", _ => {
    since = checkpoint()
    rename_into_place(file)
    scenarios.wait(5s)
    expect warnings_since(since).join("\n") == warnings
    expect_unlisted("192.0.2.7")
    expect_unlisted("192.0.2.8")
  })
}

test "a newly skipped line can't empty the list, however often the file is tried" {
  (before, refusal) = each(
    ("", emptying_refusal(1, bad_category, 1)),
    ("{impossible_date}\n", emptying_refusal(1, bad_date, 2)),
  )
  with_server("{dated_today}{impossible_date}\n", start => {
    rename_into_place(before + "complaint a 2027-01-06 192.0.2.7 Malware\n")
    scenarios.wait(5s)
    expect start.was_logged(refusal)
    since = checkpoint()
    send_sighup()
    scenarios.wait(100ms)
    expect since.was_logged(refusal)
    expect_listed("192.0.2.7", "127.0.0.5", one_fresh_malware)
  })
}

// Each differs from the first in one word, and the last two only in a byte that isn't UTF-8.
const bad_words: List<Text> = [
  "complaint z 2027-02-30 203.0.113.9 spam",
  "complaint z 2027-02-31 203.0.113.9 spam",
  "complaint z 2027-02-30 ::ffff:203.0.113.9 spam",
  "complaint z 2027-02-30 203.0.113.9 Spam",
  "complaint é 2027-02-30 203.0.113.9 spam",
  "complaint è 2027-02-30 203.0.113.9 spam",
]

type BadWordsIndex = Int where 0 <= it < 6
type Layout = plain | tabbed | marked | with_comment | commented_out
data BadEntry { words: BadWordsIndex, layout: Layout }
type BadEntries = List<BadEntry> where it.size <= 3

// A file that says this about one sender, and has these bad lines.
type Standing = accused | not_named | exempted
data Draft { standing: Standing, bad_entries: BadEntries }

fn Draft.file(self) -> List<u8> {
  first_line: Text = match @standing {
    :accused => dated_today
    :not_named => "# none\n"
    :exempted => "exempt 192.0.2.7\n"
  }

  bad_lines = @bad_entries.map(entry => {
    words = bad_words[entry.words]
    match entry.layout {
      :plain => latin1("{words}\n")
      :tabbed => latin1(" {words.replace(" ", " \t")}\r\n")
      :marked => concat(["\u{feff}", latin1("{words}\n")])
      :with_comment => latin1("{words} # to mend\n")
      :commented_out => latin1("# {words}\n")
    }
  })

  latin1(first_line) + bad_lines.flatten()
}

fn Draft.skipped_words(self) -> Set<BadWordsIndex> {
  Set.of(@bad_entries.filter(entry => entry.layout is not :commented_out).map(entry => entry.words))
}

test "a reload is refused just when it would empty the list and has a newly skipped line" (
  first: Draft,
  drafts: List<Draft>,
) {
  set_time_limit(120s)
  with_server(first.file(), _ => {
    var in_use = copy first
    for draft in drafts {
      is_refused = in_use.standing is :accused
        and draft.standing is :not_named
        and not in_use.skipped_words().has_all(draft.skipped_words())
      if not is_refused { in_use = draft }

      since = checkpoint()
      reload_with(draft.file())
      expect since.was_logged("the file would empty the list") == is_refused
      expect since.was_logged("reload: done") == not is_refused
      expect (look_up("192.0.2.7") == "127.0.0.5") == (in_use.standing is :accused)
    }
  })
}
