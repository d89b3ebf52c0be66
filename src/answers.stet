// Decides what the blocklist says to each DNS question.
import ./blocklist { Blocklist }
import ./complaints { seconds_per_day }
import ./dns { Answer, Question, Record }
import ./explanations
import ./zone as zones { Zone }

const max_ttl_seconds = 300
const loopback_network: u32 = 0x7f00_0000

// Listings change at midnight, so a resolver mustn't keep an answer past it.
fn ttl_seconds_at(now: Moment) -> u32 {
  u32(min(max_ttl_seconds, seconds_per_day - 1 - now.seconds().floor_mod(seconds_per_day)))
}

// Returns the reply to a datagram, or none if it should get no reply.
pub fn reply_to(datagram: [u8], zone: Zone, blocklist: Blocklist, now: Moment) -> List<u8>? {
  dns.reply_to(datagram, question => answer(question, zone, blocklist, now))
}

fn answer(question: Question, zone: Zone, blocklist: Blocklist, now: Moment) -> Answer {
  depth = zone.depth_of(question.labels) else return Answer { status: :refused }
  if question.class_code != dns.internet_class { return Answer { status: :refused } }

  labels = question.labels[..depth]
  ttl_seconds = ttl_seconds_at(now)
  listing = if zones.address_of(labels) is some(address) {
    blocklist.look_up(address)
  } else {
    none
  }

  record: Record? = match question.record_type() {
    some(:a | :everything) if listing is some(found) =>
      :a(loopback_network + explanations.code(found))
    some(:txt) if listing is some(found) => :txt(explanations.explain(found))
    some(:soa | :everything) if depth == 0 => :soa(depth)
    else => none
  }

  if record is not none { return Answer { status: :ok, record, ttl_seconds } }

  // A resolver takes "no such name" to cover every name below it too (RFC 8020).
  name_exists = listing is not none or zones.has_addresses_below(labels)
  Answer {
    status: if name_exists { :ok } else { :no_such_name },
    authority: :soa(depth),
    ttl_seconds,
  }
}
