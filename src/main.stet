// blocklist --listen HOST:PORT --zone DOMAIN --records FILE
//
// Answers mail servers' DNS blocklist lookups over UDP.

import cli
import io
import net
import serving
import settings
import system
import tasks
import ./answers
import ./blocklist { Blocklist }
import ./complaints
import ./dns
import ./live { Live }
import ./records
import ./zone { Zone }

const max_datagram_size = 4096
const max_file_size = 128 << 20

// Answers DNS blocklist lookups over UDP.
data Options is cli.Cli {
  listen: net.Address,  // where lookups arrive
  zone: Zone,           // the blocklist's domain, such as bl.example.org
  records: cli.File,    // the file of complaints and exemptions
}

fn load(file: Path) -> Blocklist {
  text = io.read_text(file, max_file_size)
  parsed = records.parse(text) catch bad_line {
    reason = system.unquoted_line(bad_line.mistake.message)
    fail settings.invalid("--records", "line {bad_line.number}: {reason}")
  }

  Blocklist(Frozen.of(parsed), complaints.day_of(Clock.now()))
}

data Datagram { sender: net.Peer, bytes: List<u8> }

fn next_datagram(socket: net.Socket) -> tasks.Next<Datagram> {
  var bytes = List<u8>()
  match Udp.receive(socket, edit bytes, max_datagram_size) {
    :ok(_, sender) => :ok(Datagram { sender, bytes })
    :refused | :timed_out => :not_yet
    :closed | :canceled | :malformed => :done
  }
}

fn handle_datagram(socket: net.Socket, zone: Zone, datagram: Datagram) {
  now = Clock.now()
  reply = dns.reply_to(datagram.bytes, question => answers.answer(question, zone, now)) else return
  _ = Udp.reply(socket, datagram.sender, reply)  // A client that hears nothing asks again.
}

// Returns true if it was canceled, and false if the socket failed.
fn serve(socket: net.Socket, zone: Zone) -> Bool {
  tasks.workers<Datagram>(
    limits: tasks.request_limits,
    () => next_datagram(socket),
    datagram => handle_datagram(socket, zone, datagram),
  )
  tasks.is_canceled()
}

// The exit code is 2 for a bad option or file, and 1 for any other failure.
fn main() -> u8 {
  Options { listen, zone, records: file } = cli.read<Options>("blocklist") catch e {
    return cli.report(e)
  }

  blocklist = load(file.path()) catch e { return io.report(2, "blocklist: {e}") }
  _serving = serving.begin()
  socket = net.listen_udp(listen.host, listen.port) catch e {
    return io.report(1, "blocklist: {e}")
  }

  port = net.LocalPort.of_socket(socket) else panic("an open UDP socket has a port")
  Console.line("listening on {listen.line_with_port(port)}")
  with Live = live.Current { blocklist } {
    was_told_to_stop =
      tasks.cancel_when(() => serve(socket, zone), () => { _ = Signal.wait_for_term() })
    if was_told_to_stop { 0 } else { io.report(1, "blocklist: the socket failed") }
  }
}
