// What the log says about a file that's taken up in spite of its doubtful lines.
import time
import ./blocklist { Blocklist }
import ./records

// Call this as a file is taken up, and not as it's loaded, since a load may be thrown away.
pub fn log(list: Blocklist) {
  warn_of_skipped_lines(list.records.skipped)
  warn_of_future_dates(list)
}

fn warn_of_skipped_lines(skipped: records.Skipped) {
  // No line is skipped silently.
  claim if skipped.count > 0 {
    any Log.line(logged) returned _ { logged == "skipped complaint lines: {skipped.count}" }
  }

  for line in skipped.first_lines { Log.line("skipped {line}") }
  if skipped.count > 0 { Log.line("skipped complaint lines: {skipped.count}") }
}

fn warn_of_future_dates(list: Blocklist) {
  for kind in records.Dated.all {
    future = list.records.future_dated(kind, list.day) else continue
    date = time.Date.from_day_number(future.latest.day)
    Log.line(
      "future-dated {kind}: {future.count}; the latest is {date}, on line {future.latest.line_number}"
    )
  }
}
