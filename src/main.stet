// blocklist --listen HOST:PORT --zone DOMAIN --records FILE
//
// Answers mail servers' DNS blocklist lookups over UDP, and takes up changes to the file.

import addr { Addr }
import cli
import cores
import error
import io
import net
import serving
import settings
import system
import tasks
import time
import xxh
import ./answers
import ./blocklist { Blocklist }
import ./complaints { Today }
import ./live { Live }
import ./records
import ./zone { Zone }

const max_datagram_size = 4096
const max_file_size = 128 << 20
const reload_interval = 2s

// Every datagram that's sent is a reply of at most 512 bytes, and only `handle_datagram` sends any.
claim before Udp.reply(_, _, bytes) { bytes.size <= 512 }

claim never uses network except [
  net.listen_udp,
  net.LocalPort.of_socket,
  Udp.receive,
  handle_datagram,
]

// Answers DNS blocklist lookups over UDP.
data Options is cli.Cli {
  listen: net.Address,  // where lookups arrive
  zone: Zone,           // the blocklist's domain, such as bl.example.org
  records: cli.File,    // the file of complaints, exemptions and delistings
}

fn blocklist_in(text: [u8], today: Today) -> Blocklist {
  claim never panics
  claim terminates
  claim if succeeds { records.is_whole_file(text) }
  claim if succeeds { identical(result.records.value, records.parse(text)) }

  // No address that an `exempt` line covers is listed, whatever the other lines say.
  claim if succeeds {
    every line in records.lines_of(text) {
      every sender: Addr {
        if records.exempts(line, sender) { result.look_up(sender) is none }
      }
    }
  }

  Blocklist(Frozen.of(records.parse_file(text)), today)
}

// What tells one reading of the file from another. A Stat misses an edit that keeps the size and
// the time, and a checksum misses a file that's replaced by a copy.
data Version { stat: io.Stat?, checksum: u64 }

fn describe(line: records.BadLine) -> LogLine {
  "line {line.number}: {system.unquoted_line(line.mistake.message)}"
}

// A large file takes seconds to work through, so that's done on another thread.
fn load(file: Path) -> (Frozen<Blocklist>, Version) {
  // A list comes from all of a file's text, which isn't empty or cut inside a line.
  claim if succeeds {
    last io.read returned contents
      and records.is_whole_file(contents)
      and identical(result.0.records.value, records.parse(contents))
  }

  text = io.read(file, max_file_size)
  stat = io.stat(file)
  today = complaints.day_of(Clock.now())
  loaded = cores.compute(() => {
    (Frozen.of(blocklist_in(text, today)), Version { stat, checksum: xxh.xxh64(text) })
  }) catch e {
    reason: LogLine = match e {
      records.EmptyFile(_) => "the file is empty; to clear the list, leave a comment in it"
      records.BadLine(line) => describe(line)
    }

    fail settings.invalid("--records", reason)
  }

  loaded else fail error.other("the server is stopping")
}

// No malformed file may empty a running server's list, as it would if a script spoiled every date.
fn refuse_if_skipping_empties(next: Blocklist) {
  skipped = next.records.skipped
  first_line = skipped.first_lines.first() else return
  in_use = Live.get().records
  is_emptied = cores.compute(() => next.loses_every_listing(in_use.value))
    else fail error.other("the server is stopping")
  if is_emptied {
    fail settings.invalid(
      "--records",
      "{describe(first_line)}; without its bad complaint lines ({skipped.count}), the file would empty the list",
    )
  }
}

// Call this as a file is taken up, and not in `load`, whose work may be thrown away.
fn log_warnings(list: Blocklist) {
  warn_of_skipped_lines(list.records.skipped)
  warn_of_future_dates(list)
}

fn warn_of_skipped_lines(skipped: records.Skipped) {
  // No line is skipped silently.
  claim if skipped.count > 0 {
    any Log.line(logged) returned _ { logged == "skipped complaint lines: {skipped.count}" }
  }

  for line in skipped.first_lines { Log.line("skipped {describe(line)}") }
  if skipped.count > 0 { Log.line("skipped complaint lines: {skipped.count}") }
}

fn warn_of_future_dates(list: Blocklist) {
  for kind in records.Dated.all {
    future = list.records.future_dated(kind, list.day) else continue
    date = time.Date.from_day_number(future.latest.day)
    Log.line(
      "future-dated {kind}: {future.count}; the latest is {date}, on line {future.latest.line_number}"
    )
  }
}

fn follow_file_until_stopped(file: Path, version_at_startup: Version) {
  // A reload has no other way to get a list.
  claim before Live.replace(list) { last load returned loaded and identical(list, loaded.0) }

  // A load that fails or is thrown away gets no warning.
  claim before warn_of_future_dates(list) {
    last Live.replace(taken_up) returned _ and identical(list, taken_up.value)
  }

  claim before warn_of_skipped_lines(skipped) {
    last Live.replace(taken_up) returned _ and skipped == taken_up.records.skipped
  }

  // The first check reads the file again even if it hasn't changed, which doesn't count as a
  // reload.
  var awaiting_check: Version? = version_at_startup
  tasks.cancel_when(
    () => settings.on_reload(
      [file],
      reload_interval,
      is_sighup => {
        known = awaiting_check.take()
        (list, version) = load(file)
        refuse_if_skipping_empties(list.value)
        (list, is_sighup or version != known)
      },
      ((list, is_reload)) => {
        Live.replace(list)
        if is_reload { log_warnings(list.value) }
      },
    ),
    () => { _ = Signal.wait_for_term() },
  )
}

fn handle_datagram(socket: net.Socket, zone: Zone, sender: net.Peer, datagram: [u8]) {
  // What's sent is the reply to this datagram, from the list for the date on the clock.
  claim before Udp.reply(_, receiver, bytes) {
    receiver == sender and any answers.reply_to(asked, _, _, _) returned reply {
      asked == datagram and reply == bytes
    }
  }

  claim before answers.reply_to(_, _, list, moment) {
    list.day == moment.seconds().floor_div(86_400)
      and last Clock.now returned time
      and time == moment
  }

  // That list is the one in use, and there's no other way to send.
  claim before answers.reply_to(_, served, list, _) {
    served == zone and last live.blocklist_on returned current and identical(list, current.value)
  }

  claim never uses network except [Udp.reply]

  now = Clock.now()
  blocklist = live.blocklist_on(complaints.day_of(now))
  reply = answers.reply_to(datagram, zone, blocklist.value, now) else return
  _ = Udp.reply(socket, sender, reply)  // A client that hears nothing asks again.
}

// Returns true if it was canceled, and false if the socket failed.
fn serve(socket: net.Socket, zone: Zone) -> Bool {
  // Only a clock that's thousands of years out can cause a panic.
  claim never panics except [complaints.day_of]

  // A lookup may have to work through the whole file, for a new date. If a limit stopped that one,
  // it would stop every later one too. Only `tasks` can put work under a limit.
  claim never uses tasks

  loop {
    var datagram = List<u8>()
    match Udp.receive(socket, edit datagram, max_datagram_size) {
      :ok(_, sender) => handle_datagram(socket, zone, sender, datagram)
      :refused | :timed_out => {}
      :canceled => return true
      :closed | :malformed => return false
    }
  }
}

// The exit code is 2 for a bad option or file, and 1 for any other failure.
fn main() -> u8 {
  _ = Reload.wait(-1)  // Until this call, SIGHUP ends the process. It returns at once.

  Options { listen, zone, records: file } = cli.read<Options>("blocklist") catch e {
    return cli.report(e)
  }

  path = file.path()
  (blocklist, version) = load(path) catch e { return io.report(2, "blocklist: {e}") }
  _serving = serving.begin()
  socket = net.listen_udp(listen.host, listen.port) catch e {
    return io.report(1, "blocklist: {e}")
  }

  port = net.LocalPort.of_socket(socket) else panic("an open UDP socket has a port")
  log_warnings(blocklist.value)
  Console.line("listening on {listen.line_with_port(port)}")
  with Live = live.Current { blocklist } {
    was_told_to_stop =
      tasks.cancel_when(() => serve(socket, zone), () => follow_file_until_stopped(path, version))
    if was_told_to_stop { 0 } else { io.report(1, "blocklist: the socket failed") }
  }
}
