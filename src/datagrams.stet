// Takes lookups from the socket, and sends their replies.
import net
import tasks
import ./answers
import ./complaints
import ./live
import ./zone { Zone }

const max_datagram_size = 4096

fn handle_datagram(socket: net.Socket, zone: Zone, sender: net.Peer, datagram: [u8]) {
  // What's sent is the reply to this datagram, from the list for the date on the clock.
  claim before Udp.reply(_, receiver, bytes) {
    receiver == sender and any answers.reply_to(asked, _, _, _) returned reply {
      asked == datagram and reply == bytes
    }
  }

  claim before answers.reply_to(_, _, list, moment) {
    list.day == moment.seconds().floor_div(86_400)
      and last Clock.now returned time
      and time == moment
  }

  // That list is the one in use, and there's no other way to send.
  claim before answers.reply_to(_, served, list, _) {
    served == zone and last live.blocklist_on returned current and identical(list, current.value)
  }

  claim never uses network except [Udp.reply]

  now = Clock.now()
  blocklist = live.blocklist_on(complaints.day_of(now))
  reply = answers.reply_to(datagram, zone, blocklist.value, now) else return
  _ = Udp.reply(socket, sender, reply)  // A client that hears nothing asks again.
}

// Returns true if it was canceled, and false if the socket failed.
pub fn serve(socket: net.Socket, zone: Zone) -> Bool {
  // Only a clock that's thousands of years out can cause a panic.
  claim never panics except [complaints.day_of]

  // A lookup may have to work through the whole file, for a new date. If a limit stopped that one,
  // it would stop every later one too. Only `tasks` can put work under a limit.
  claim never uses tasks

  loop {
    var datagram = List<u8>()
    match Udp.receive(socket, edit datagram, max_datagram_size) {
      :ok(_, sender) => handle_datagram(socket, zone, sender, datagram)
      :refused | :timed_out => {}
      :canceled => return true
      :closed | :malformed => return false
    }
  }
}
