// Decides what the blocklist says to each DNS question.
import ./dns { Answer, Question, Record }
import ./zone as zones { Zone }

const ttl_seconds: u32 = 300

// 127.0.0.2, which every blocklist lists so that clients can check that it works (RFC 5782).
const test_address: u32 = 0x7f00_0002

pub fn answer(question: Question, zone: Zone) -> Answer {
  depth = zone.depth_of(question.labels) else return Answer { status: :refused }
  if question.class_code != dns.internet_class { return Answer { status: :refused } }

  labels = question.labels[..depth]
  is_listed = zones.address_of(labels)?.unmapped() == :v4(test_address)
  record: Record? = match question.record_type() {
    some(:a | :everything) if is_listed => :a(test_address)
    some(:txt) if is_listed => :txt("test entry: 0 complaints; never expires")
    some(:soa | :everything) if depth == 0 => :soa(depth)
    else => none
  }

  if record is not none { return Answer { status: :ok, record, ttl_seconds } }

  // A resolver takes "no such name" to cover every name below it too (RFC 8020).
  name_exists = is_listed or zones.has_addresses_below(labels)
  Answer {
    status: if name_exists { :ok } else { :no_such_name },
    authority: :soa(depth),
    ttl_seconds,
  }
}
