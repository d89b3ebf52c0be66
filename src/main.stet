// blocklist --listen HOST:PORT --zone DOMAIN --records FILE
//
// Answers mail servers' DNS blocklist lookups over UDP, and takes up changes to the file.

import cli
import cores
import error
import io
import net
import serving
import settings
import tasks
import ./blocklist { Blocklist }
import ./datagrams
import ./live { Live }
import ./loading { LoadedFile }
import ./records
import ./warnings
import ./watching { Cue, Watch }
import ./zone { Zone }

const changes_before_warning = 5

// Every datagram that's sent is a reply of at most 512 bytes, and only `handle_datagram` sends any.
claim before Udp.reply(_, _, bytes) { bytes.size <= 512 }

claim never uses network except [
  net.listen_udp,
  net.LocalPort.of_socket,
  Udp.receive,
  datagrams.handle_datagram,
]

// Answers DNS blocklist lookups over UDP.
data Options is cli.Cli {
  listen: net.Address,  // where lookups arrive
  zone: Zone,           // the blocklist's domain, such as bl.example.org
  records: cli.File,    // the file of complaints, exemptions and delistings
}

// Newly skipped lines mustn't empty a running server's list, as when a script spoils every date.
fn refuse_if_skipping_empties(next: Blocklist, text: [u8], text_in_use: [u8]) {
  // A line that's already being skipped never holds back a reload.
  claim if records.skips_nothing_new(records.lines_of(text), records.lines_of(text_in_use)) {
    never fails settings.Invalid
  }

  skipped = next.records.skipped
  first_line = skipped.first_lines.first() else return
  in_use = Live.get().list.records
  is_emptied = cores.compute(() => {
    next.loses_every_listing(in_use.value) and records.has_newly_skipped_line(text, text_in_use)
  }) else fail error.other("the server is stopping")

  if is_emptied {
    fail settings.invalid(
      "--records",
      "{first_line}; without its bad complaint lines ({skipped.count}), the file would empty the list",
    )
  }
}

// Returns none if there's nothing to take up yet.
fn load_if_ready(watch: Watch, cue: Cue, text_in_use: [u8]) -> LoadedFile? {
  // An edit that may be unfinished never loses any of the text in use.
  claim if succeeds and cue is :changing(_) and result is some(next) {
    next.text.value.starts_with(text_in_use)
  }

  if cue is :changing(_) and not watch.is_longer_than(text_in_use.size) { return none }
  text = watch.read_again()
  has_only_grown = text.starts_with(text_in_use)
  if cue is :changing(_) and not has_only_grown { return none }
  if cue is :first_check and text == text_in_use { return none }

  next = loading.load(text)
  refuse_if_skipping_empties(next.list.value, next.text.value, text_in_use)

  // Appends may come faster than a large file loads, so they mustn't get its load thrown away.
  if not has_only_grown and watch.has_changed() {
    fail error.other("a file changed while it was read")
  }

  next
}

fn log_failed_reload(reason: LogLine) {
  Log.line("reload: failed, so the last good value is kept: {reason}")
}

fn log_reload(file: Path, old_size: Size, size: Size) {
  Log.line("reload: done")
  if size < old_size / 2 {
    Log.line("reload: WARNING: {file} had {old_size} bytes and now has {size}. Was it truncated?")
  }
}

// Returns once it's canceled.
fn follow_file(edit watch: Watch) {
  // A reload has no other way to get a list.
  claim before Live.replace(next) {
    last io.read returned contents
      and records.is_whole_file(contents)
      and identical(next.list.records.value, records.parse_lines(contents))
  }

  // A load that fails or is thrown away gets no warning.
  claim before warnings.warn_of_future_dates(list) {
    last Live.replace(taken_up) returned _ and identical(list, taken_up.list.value)
  }

  claim before warnings.warn_of_skipped_lines(skipped) {
    last Live.replace(taken_up) returned _ and skipped == taken_up.list.records.skipped
  }

  while watch.next_cue() is some(cue) {
    text_in_use = live.text_in_use()
    ready = load_if_ready(watch, cue, text_in_use.value) catch e {
      if tasks.is_canceled() { return }
      log_failed_reload("{e}")
      watch.mark_failed(cue)
      continue
    }

    if ready is some(next) {
      Live.replace(next)
      warnings.log(next.list.value)
      log_reload(watch.file, text_in_use.size, next.text.size)
      watch.mark_taken_up()
    } else if cue == :changing(changes_before_warning) {
      log_failed_reload(
        "a file keeps changing, so it won't be read until it stays the same between two checks, or a SIGHUP arrives"
      )
    }
  }
}

// The exit code is 2 for a bad option or file, and 1 for any other failure.
pub fn main() -> u8 {
  _ = Reload.wait(-1)  // Until this call, SIGHUP ends the process. It returns at once.

  Options { listen, zone, records: file } = cli.read<Options>("blocklist") catch e {
    return cli.report(e)
  }

  var watch = Watch(file.path())
  loaded = loading.load(watch.read()) catch e { return io.report(2, "blocklist: {e}") }
  _serving = serving.begin()
  socket = net.listen_udp(listen.host, listen.port) catch e {
    return io.report(1, "blocklist: {e}")
  }

  port = net.LocalPort.of_socket(socket) else panic("an open UDP socket has a port")
  warnings.log(loaded.list.value)
  Console.line("listening on {listen.line_with_port(port)}")
  with Live = live.Current { file: loaded } {
    was_told_to_stop = tasks.cancel_when_with(
      edit watch,
      () => datagrams.serve(socket, zone),
      lent => {
        tasks.cancel_when(() => follow_file(edit lent), () => { _ = Signal.wait_for_term() })
      },
    )
    if was_told_to_stop { 0 } else { io.report(1, "blocklist: the socket failed") }
  }
}
