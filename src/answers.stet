// Decides what the blocklist says to each DNS question.
import addr { Addr }
import ./blocklist { Blocklist, Listing }
import ./complaints { seconds_per_day }
import ./dns { Answer, Question, Record }
import ./explanations
import ./zone as zones { Zone }

const max_ttl_seconds = 300
const loopback_network: u32 = 0x7f00_0000

// Listings change at midnight, so a resolver mustn't keep an answer past it.
fn ttl_seconds_at(now: Moment) -> u32 {
  u32(min(max_ttl_seconds, seconds_per_day - 1 - now.seconds().floor_mod(seconds_per_day)))
}

// Returns the reply to a datagram, or none if it should get no reply.
pub fn reply_to(datagram: [u8], zone: Zone, blocklist: Blocklist, now: Moment) -> List<u8>? {
  claim never panics
  claim terminates
  claim if result is some(reply) { reply.size <= 512 }

  // The reply to a query about an exempt address has no answer in it.
  claim every question: Question, address: Addr {
    if dns.asks(datagram, question)
        and is_about(question, address, zone)
        and blocklist.records.exemptions.covers(address) {
      result is some(reply) and dns.gives_nothing(reply)
    }
  }

  // The reply to a query about any address has that address's code or explanation, if it's listed.
  claim every question: Question, address: Addr {
    if dns.asks(datagram, question) and is_about(question, address, zone) {
      result is some(reply)
        and if blocklist.look_up(address) is some(listing) and question.type_code is 1 | 16 | 255 {
          any record: Record {
            dns.gives(reply, question, record) and tells_of(record, listing, question.type_code)
          }
        } else {
          dns.gives_nothing(reply)
        }
    }
  }

  // A datagram that isn't a query never gets a record.
  claim if result is some(reply) {
    dns.gives_nothing(reply) or any question: Question { dns.asks(datagram, question) }
  }

  match dns.read_request(datagram) {
    :ignored => none
    :rejected(reply) => reply
    :accepted(header, query) =>
      dns.encode(header, query, answer(query.question, zone, blocklist, now))
  }
}

spec fn is_about(question: Question, address: Addr, zone: Zone) -> Bool {
  question.class_code == 1
    and zone.depth_of(question.labels) is some(depth)
    and zones.is_name_of(address, question.labels[..depth])
}

// A listing has an A record, which is also the answer to ANY, and a TXT record.
spec fn tells_of(record: Record, listing: Listing, type_code: u16) -> Bool {
  match record {
    :a(value) => type_code is 1 | 255 and value == 0x7f00_0000 + explanations.code(listing)
    :txt(text) => type_code == 16 and explanations.explains(text, listing)
    :soa(_) => false
  }
}

fn answer(question: Question, zone: Zone, blocklist: Blocklist, now: Moment) -> Answer {
  // An exempt address has no record of any type.
  claim every address: Addr {
    if is_about(question, address, zone) and blocklist.records.exemptions.covers(address) {
      result.record is none
    }
  }

  // A question about an address gets that address's own listing, and no other question gets one.
  claim every address: Addr {
    if is_about(question, address, zone) {
      if blocklist.look_up(address) is some(listing) and question.type_code is 1 | 16 | 255 {
        result.status is :ok
          and result.record is some(record)
          and tells_of(record, listing, question.type_code)
      } else {
        result.record is none
      }
    }
  }

  claim if result.record is some(:a(_) | :txt(_)) {
    any address: Addr { is_about(question, address, zone) }
  }

  claim dns.fits(result, question)
  claim never panics
  claim terminates

  // No resolver may keep an answer into the next day.
  claim result.ttl_seconds <= 300
  claim (now.seconds() + result.ttl_seconds).floor_div(86_400) == now.seconds().floor_div(86_400)

  depth = zone.depth_of(question.labels) else return Answer { status: :refused }
  if question.class_code != dns.internet_class { return Answer { status: :refused } }

  labels = question.labels[..depth]
  ttl_seconds = ttl_seconds_at(now)
  listing = if zones.address_of(labels) is some(address) {
    blocklist.look_up(address)
  } else {
    none
  }

  record: Record? = match question.record_type() {
    some(:a | :everything) if listing is some(found) =>
      :a(loopback_network + explanations.code(found))
    some(:txt) if listing is some(found) => :txt(explanations.explain(found))
    some(:soa | :everything) if depth == 0 => :soa(depth)
    else => none
  }

  if record is not none { return Answer { status: :ok, record, ttl_seconds } }

  // A resolver takes "no such name" to cover every name below it too (RFC 8020).
  name_exists = listing is not none or zones.has_addresses_below(labels)
  Answer {
    status: if name_exists { :ok } else { :no_such_name },
    authority: :soa(depth),
    ttl_seconds,
  }
}
