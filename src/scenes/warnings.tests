// Compares the log's warnings with a model, over any series of files, signals and days.
import time
import server/scenarios
import ./messages { bad_category }
import ./samples { complaints_about }
import ./server {
  forms_of, look_up, reload_with, send_sighup, set_clock, warnings_since, with_server,
  write_in_place,
}

with scenarios

// A complaint's id fixes its date, so that a file may repeat one but has no conflicts. In the same
// way, a delisting's id fixes its date and its address, and no two ids have both the same.
const dates_by_id: List<Text> = [
  "2026-12-31", "2027-01-06", "2027-01-07", "2027-01-07", "2027-01-08", "2072-01-06", "2072-01-06",
  "9999-12-31",
]

type ComplaintId = Int where 0 <= it < 8
type FormIndex = Int where 0 <= it < 3

type Line =
  | complaint(id: ComplaintId, form: FormIndex)
  | delisting(id: ComplaintId, form: FormIndex)
  | bad_complaint(id: ComplaintId)
  | exemption
  | comment
  | blank

type Event =
  | written(lines: List<Line>, has_sighup: Bool)
  | written_again  // with the same text
  | spoiled
  | sighup
  | new_day
  | nothing

// A file with a bad complaint ends with this, which outlasts any other listing. So skipping never
// empties the list, which has tests of its own.
const lasting_offender =
  complaints_about(["198.51.100.1"], List.filled_by(10, age => (-age, "malware")))

fn file_of(lines: [Line]) -> Text {
  ending = if lines.any(line => line is :bad_complaint(_)) {
    lasting_offender
  } else {
    "# the end\n"
  }

  lines
      .map(line => match line {
        :complaint(id, form) =>
          "complaint {id} {dates_by_id[id]} {forms_of("192.0.2.7")[form]} spam"
        :delisting(id, form) => "delist {dates_by_id[id]} {forms_of("192.0.2.{id % 2}")[form]}"
        :bad_complaint(id) => "complaint {id} {dates_by_id[id]} 192.0.2.7 virus"
        :exemption => "exempt 192.0.2.7"
        :comment => "# complaint old 2099-01-01 192.0.2.7 spam"
        :blank => ""
      })
      .join("\n")
    + "\n{ending}"
}

// What taking up a file should log: its skipped lines, then its future complaints, and then its
// future delistings.
fn warnings_for(lines: [Line], today: time.Date) -> List<Text> {
  complaint_ids = lines.map(line => if line is :complaint(id, _) { some(id) } else { none })
  delisting_ids = lines.map(line => if line is :delisting(id, _) { some(id) } else { none })
  skip_warnings_for(lines)
    + warning_of("complaints", complaint_ids, today)
    + warning_of("delistings", delisting_ids, today)
}

fn skip_warnings_for(lines: [Line]) -> List<Text> {
  var warnings = List<Text>()
  for index, line in lines {
    if line is :bad_complaint(_) { warnings.push("skipped line {index + 1}: {bad_category}") }
  }

  if warnings.is_empty() { return [] }
  warnings.first_items(10) + ["skipped complaint lines: {warnings.size}"]
}

fn warning_of(kind: Str, ids_by_line: [ComplaintId?], today: time.Date) -> List<Text> {
  var ids = Set<Int>(), latest = "", latest_line = 0
  for index, found in ids_by_line {
    if found is some(id) and dates_by_id[id] > "{today}" {
      ids.add(id)
      if dates_by_id[id] > latest {
        latest = dates_by_id[id]
        latest_line = index + 1
      }
    }
  }

  if ids.is_empty() { return [] }
  ["future-dated {kind}: {ids.size}; the latest is {latest}, on line {latest_line}"]
}

// The first event comes just after the start, before the server has checked its file.
test "whatever happens, each file that's taken up has its warnings given once" (
  first_lines: List<Line>,
  events: List<Event>,
) {
  set_time_limit(120s)
  with_server(file_of(first_lines), start => {
    var lines = copy first_lines, is_spoiled = false
    var today = time.Date.parse("2027-01-06") else panic("not a date")
    var expected = warnings_for(lines, today)
    expect warnings_since(start) == expected
    for event in events {
      match event {
        :written(next, has_sighup) => {
          lines = next
          if has_sighup { reload_with(file_of(lines)) } else { write_in_place(file_of(lines)) }
        }
        :written_again => write_in_place(file_of(lines))
        :spoiled => write_in_place(file_of(lines) + "exempt everyone\n")
        :sighup => send_sighup()
        :new_day => {
          today = today.plus_days(1) else panic("the year is 2027")
          set_clock("{today}T00:00:00Z")
        }
        :nothing => {}
      }

      if event is :written(_, _) | :written_again | :spoiled { is_spoiled = event is :spoiled }
      if event is not :new_day | :nothing and not is_spoiled {
        expected += warnings_for(lines, today)
      }

      scenarios.wait(5s)
      expect look_up("127.0.0.2") == "127.0.0.2"
      expect warnings_since(start) == expected
    }
  })
}
