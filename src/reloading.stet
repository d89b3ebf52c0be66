// Decides when a running server takes up its file again. After each check of the file:
//
// 1. `state_after` says where the file now stands.
// 2. `reading_for` says whether that gives a text to load.
// 3. `load_next` loads it, and has the last reasons to refuse it.
//
// `settings.on_reload` won't do, since it ignores a file that's empty when it first looks, and
// never reads one that keeps changing.
import cores
import error
import io
import settings
import tasks
import ./live { Live }
import ./loading { LoadedFile }
import ./records
import ./warnings
import ./watching { Finding, Watch }

const changes_before_warning = 5
const checks_per_minute = 30

type State =
  | just_started
  | unconfirmed  // It looks as it did at startup, but an edit can keep size and time.
  | up_to_date
  | changing(checks: Int)      // That many checks in a row found an edit, which may be unfinished.
  | finished                   // after SIGHUP, a rename or an edit that has paused
  | failed(checks_since: Int)  // It was refused or couldn't be read, and hasn't changed since.

table state_after(state: State, finding: Finding) -> State {
  _                           | :sighup or :replaced => :finished
  :changing(checks)           | :edited              => :changing(checks + 1)
  _                           | :edited              => :changing(1)
  :changing(_) or :finished   | :unchanged           => :finished
  :just_started               | :unchanged           => :unconfirmed
  :unconfirmed or :up_to_date | :unchanged           => :up_to_date
  :failed(checks)             | :unchanged           => :failed(checks + 1)
}

// A file has only grown if it begins with the whole text in use.
data Reading { text: List<u8>, has_only_grown: Bool }

fn read_again(watch: Watch, text_in_use: [u8]) -> Reading {
  text = watch.read_again()
  has_only_grown = text.starts_with(text_in_use)
  Reading { text, has_only_grown }
}

// Returns none if there's nothing to load yet.
fn reading_for(state: State, watch: Watch, text_in_use: [u8]) -> Reading? {
  match state {
    :just_started | :up_to_date => none
    :finished => read_again(watch, text_in_use)
    :failed(checks) => if is_time_to_retry(checks) { read_again(watch, text_in_use) } else { none }
    :changing(_) => {
      if not watch.is_longer_than(text_in_use.size) { return none }
      reading = read_again(watch, text_in_use)
      if reading.has_only_grown { reading } else { none }
    }
    :unconfirmed => {
      if not watch.is_regular_file() { return none }  // A pipe can't be read again.
      reading = read_again(watch, text_in_use)
      if reading.text != text_in_use { reading } else { none }
    }
  }
}

// The gap between tries doubles, up to a minute.
fn is_time_to_retry(checks_since_failure: Int) -> Bool {
  checks_since_failure is 1 | 3 | 7 | 15 or checks_since_failure % checks_per_minute == 0
}

// Returns the file to take up, or none if there's none yet. Fails if it's refused.
fn load_next(state: State, watch: Watch, text_in_use: [u8]) -> LoadedFile? {
  // An edit that may be unfinished never loses any of the text in use.
  claim if succeeds and state is :changing(_) and result is some(next) {
    next.text.value.starts_with(text_in_use)
  }

  Reading { text, has_only_grown } = try reading_for(state, watch, text_in_use)
  next = loading.load(text)
  refuse_if_skipping_empties(next, text_in_use)

  // Appends may come faster than a large file loads, so they mustn't get its load thrown away.
  if not has_only_grown and watch.has_changed() {
    fail error.other("a file changed while it was read")
  }

  next
}

// Newly skipped lines mustn't empty a running server's list, as when a script spoils every date.
fn refuse_if_skipping_empties(next: LoadedFile, text_in_use: [u8]) {
  // A line that's already being skipped never holds back a reload.
  claim if records.skips_nothing_new(
    records.lines_of(next.text.value),
    records.lines_of(text_in_use),
  ) {
    never fails settings.Invalid
  }

  skipped = next.list.records.skipped
  first_line = skipped.first_lines.first() else return
  in_use = Live.get().list.records
  is_emptied = cores.compute(() => {
    next.list.loses_every_listing(in_use.value)
      and records.has_newly_skipped_line(next.text.value, text_in_use)
  }) else fail error.other("the server is stopping")

  if is_emptied {
    fail settings.invalid(
      "--records",
      "{first_line}; without its bad complaint lines ({skipped.count}), the file would empty the list",
    )
  }
}

// Returns once it's canceled.
pub fn follow_file(edit watch: Watch) {
  // A reload has no other way to get a list.
  claim before Live.replace(next) {
    last io.read returned contents
      and records.is_whole_file(contents)
      and identical(next.list.records.value, records.parse_lines(contents))
  }

  // A load that fails or is thrown away gets no warning.
  claim before warnings.warn_of_future_dates(list) {
    last Live.replace(taken_up) returned _ and identical(list, taken_up.list.value)
  }

  claim before warnings.warn_of_skipped_lines(skipped) {
    last Live.replace(taken_up) returned _ and skipped == taken_up.list.records.skipped
  }

  var state: State = :just_started
  while watch.next_check() is some(finding) {
    state = state_after(state, finding)
    text_in_use = live.text_in_use()
    ready = load_next(state, watch, text_in_use.value) catch e {
      if tasks.is_canceled() { return }
      log_failed_reload("{e}")
      if state is not :failed(_) { state = :failed(0) }  // A retry keeps its count.
      continue
    }

    if ready is some(next) {
      Live.replace(next)
      warnings.log(next.list.value)
      log_reload(watch.file, text_in_use.size, next.text.size)
      state = :up_to_date
    } else if state == :changing(changes_before_warning) {
      log_failed_reload(
        "a file keeps changing, so it won't be read until it stays the same between two checks, or a SIGHUP arrives"
      )
    }
  }
}

fn log_failed_reload(reason: LogLine) {
  Log.line("reload: failed, so the last good value is kept: {reason}")
}

fn log_reload(file: Path, old_size: Size, size: Size) {
  Log.line("reload: done")
  if size < old_size / 2 {
    Log.line("reload: WARNING: {file} had {old_size} bytes and now has {size}. Was it truncated?")
  }
}
