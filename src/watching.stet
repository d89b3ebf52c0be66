// Looks at the file on the disk, and reads it. What to do about a change is up to reloading.stet.
import error
import io
import tasks

const max_file_size = 128 << 20
const check_interval = 2s

// What has happened since the check before.
pub type Finding = sighup | replaced | edited | unchanged

pub type Watch { pub readonly file: Path, seen: io.Stat?, sighups: Int = 0 }

// Make this before the file is first read, so that a change during that reading is noticed.
pub fn Watch.new(file: Path) -> Watch { Watch { file, seen: look_at(file) } }

// Returns none unless it's a regular file that can be opened. The next reading reports why not.
fn look_at(file: Path) -> io.Stat? {
  // On a network disk, only opening a file is sure to show its latest size and time.
  (if io.stat(file)?.kind is some(:file) { some(io.open(file).stat()) } else { none }) catch _ {
    none
  }
}

// Waits for the next check, which SIGHUP brings forward. Returns none if it's canceled.
pub fn Watch.next_check(edit self) -> Finding? {
  woken = tasks.limit_waits(check_interval, () => Reload.wait(@sighups))
  if tasks.is_canceled() { return none }
  earlier = replace(edit @seen, look_at(@file))
  if woken is :again(sighups) {
    @sighups = sighups
    return :sighup
  }

  if @seen == earlier { return :unchanged }
  if earlier is some(was) and @seen is some(now) and not now.is_same_file(was) { return :replaced }
  :edited
}

// These three go by the latest check.
pub fn Watch.is_regular_file(self) -> Bool { @seen is not none }
pub fn Watch.is_longer_than(self, size: Size) -> Bool { @seen is some(stat) and stat.size > size }
pub fn Watch.has_changed(self) -> Bool { look_at(@file) != @seen }

pub fn Watch.read(self) -> List<u8> { io.read(@file, max_file_size) }

pub fn Watch.read_again(self) -> List<u8> {
  if io.stat(@file)?.kind is some(:pipe) {
    fail error.other("{@file} is a pipe, which can only be read once")
  }

  @read()
}
