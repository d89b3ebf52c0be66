// The file on the disk, and when to read it again. `settings.on_reload` won't do, since it ignores
// a file that's empty when it first looks, and never reads one that keeps changing.
import error
import io
import tasks

const max_file_size = 128 << 20
const check_interval = 2s
const checks_per_minute = 30

pub type Cue =
  | due                    // after SIGHUP, a rename or an edit that has paused
  | retry                  // after a failure, with the file unchanged
  | changing(checks: Int)  // That many checks in a row have found an edit, which may be unfinished.
  | first_check            // The file looks the same, but an edit can keep its size and its time.

type State = just_started | up_to_date | changing(checks: Int) | failed(checks_since: Int)

pub type Watch {
  pub readonly file: Path,
  seen: io.Stat?,
  state: State = :just_started,
  sighups: Int = 0,
}

// Make this before the file is first read, so that a change during that reading is noticed.
pub fn Watch.new(file: Path) -> Watch { Watch { file, seen: look_at(file) } }

// Returns none unless it's a regular file that can be opened. The next reading reports why not.
fn look_at(file: Path) -> io.Stat? {
  // On a network disk, only opening a file is sure to show its latest size and time.
  (if io.stat(file)?.kind is some(:file) { some(io.open(file).stat()) } else { none }) catch _ {
    none
  }
}

// Waits until there's a reason to read the file. Returns none if it's canceled.
pub fn Watch.next_cue(edit self) -> Cue? {
  loop {
    woken = tasks.limit_waits(check_interval, () => Reload.wait(@sighups))
    if tasks.is_canceled() { return none }
    earlier = replace(edit @seen, look_at(@file))
    if woken is :again(sighups) {
      @sighups = sighups
      return :due
    }

    if @check(earlier) is some(cue) { return cue }
  }
}

fn Watch.check(edit self, earlier: io.Stat?) -> Cue? {
  if @seen != earlier {
    if earlier is some(was) and @seen is some(now) and not now.is_same_file(was) { return :due }
    checks = if @state is :changing(so_far) { so_far + 1 } else { 1 }
    @state = :changing(checks)
    return :changing(checks)
  }

  match @state {
    :just_started => {
      @state = :up_to_date
      if @seen is none { none } else { :first_check }  // A pipe can't be read again.
    }
    :up_to_date => none
    :changing(_) => :due
    :failed(so_far) => {
      checks = so_far + 1
      @state = :failed(checks)

      // The gap between tries doubles, up to a minute.
      if checks is 1 | 3 | 7 | 15 or checks % checks_per_minute == 0 { :retry } else { none }
    }
  }
}

pub fn Watch.read(self) -> List<u8> { io.read(@file, max_file_size) }

pub fn Watch.read_again(self) -> List<u8> {
  if io.stat(@file)?.kind is some(:pipe) {
    fail error.other("{@file} is a pipe, which can only be read once")
  }

  @read()
}

pub fn Watch.is_longer_than(self, size: Size) -> Bool { @seen is some(stat) and stat.size > size }

// Whether the file has changed since the latest cue.
pub fn Watch.has_changed(self) -> Bool { look_at(@file) != @seen }

pub fn Watch.mark_taken_up(edit self) { @state = :up_to_date }

pub fn Watch.mark_failed(edit self, cue: Cue) {
  if cue is not :retry { @state = :failed(0) }
}
