// blocklist --listen HOST:PORT --zone DOMAIN --records FILE
//
// Answers mail servers' DNS blocklist lookups over UDP, and takes up changes to the file.

import cli
import io
import net
import serving
import tasks
import ./datagrams
import ./live { Live }
import ./loading
import ./reloading
import ./warnings
import ./watching { Watch }
import ./zone { Zone }

// Every datagram that's sent is a reply of at most 512 bytes, and only `handle_datagram` sends any.
claim before Udp.reply(_, _, bytes) { bytes.size <= 512 }

claim never uses network except [
  net.listen_udp,
  net.LocalPort.of_socket,
  Udp.receive,
  datagrams.handle_datagram,
]

// Answers DNS blocklist lookups over UDP.
data Options is cli.Cli {
  listen: net.Address,  // where lookups arrive
  zone: Zone,           // the blocklist's domain, such as bl.example.org
  records: cli.File,    // the file of complaints, exemptions and delistings
}

// The exit code is 2 for a bad option or file, and 1 for any other failure.
pub fn main() -> u8 {
  _ = Reload.wait(-1)  // Until this call, SIGHUP ends the process. It returns at once.

  Options { listen, zone, records: file } = cli.read<Options>("blocklist") catch e {
    return cli.report(e)
  }

  var watch = Watch(file.path())
  loaded = loading.load(watch.read()) catch e { return io.report(2, "blocklist: {e}") }
  _serving = serving.begin()
  socket = net.listen_udp(listen.host, listen.port) catch e {
    return io.report(1, "blocklist: {e}")
  }

  port = net.LocalPort.of_socket(socket) else panic("an open UDP socket has a port")
  warnings.log(loaded.list.value)
  Console.line("listening on {listen.line_with_port(port)}")
  with Live = live.Current { file: loaded } {
    was_told_to_stop = tasks.cancel_when_with(
      edit watch,
      () => datagrams.serve(socket, zone),
      lent => {
        tasks.cancel_when(
          () => reloading.follow_file(edit lent),
          () => { _ = Signal.wait_for_term() },
        )
      },
    )
    if was_told_to_stop { 0 } else { io.report(1, "blocklist: the socket failed") }
  }
}
