// The wire format, stated plainly for the claims in dns.stet.
part of dns

spec fn name_size(labels: [List<u8>]) -> Int {
  claim result >= 1

  1 + labels.sum(label => 1 + label.size)
}

pub spec fn is_name(labels: [List<u8>]) -> Bool {
  name_size(labels) <= 255 and every label in labels { label.size <= 63 }
}

// An answer that there's room for, whatever the question's name is.
pub spec fn fits(answer: Answer, question: Question) -> Bool {
  (answer.record is none or answer.authority is none)
    and (answer.record is not some(record) or record_fits(record, question))
    and (answer.authority is not some(record) or record_fits(record, question))
}

spec fn record_fits(record: Record, question: Question) -> Bool {
  match record {
    :a(_) => true
    :txt(text) => text.size <= max_text_size
    :soa(depth) => depth <= question.labels.size
  }
}

// The labels of the name that `bytes` begins with.
spec fn labels_at(bytes: [u8]) -> List<List<u8>>? {
  decreases bytes.size

  size = bytes.first() else return none
  if size == 0 { return some([]) }
  if size >= bytes.size { return none }
  rest = labels_at(bytes[1 + size..]) else return none
  [bytes[1..1 + size]] + rest
}

// `bytes` begins with an EDNS record of this version.
spec fn is_edns(bytes: [u8], version: u8) -> Bool {
  bytes.size >= 11
    and bytes[0] == 0
    and bytes.be16(1) == 41
    and bytes[6] == version
    and bytes.be16(9) is some(options_size)
    and 11 + options_size <= bytes.size
}

// `bytes` is a message from its counts on, and holds just this question, and perhaps EDNS.
spec fn holds(bytes: [u8], question: Question, edns_version: u8?) -> Bool {
  end = 8 + name_size(question.labels)
  bytes.size >= end + 4
    and bytes.be16(0) == 1
    and bytes.be16(2) == 0
    and bytes.be16(4) == 0
    and bytes.be16(6) == Int(edns_version is not none)
    and labels_at(bytes[8..]) == question.labels
    and is_name(question.labels)
    and bytes.be16(end) == question.type_code
    and bytes.be16(end + 2) == question.class_code
    and (edns_version is not some(version) or is_edns(bytes[end + 4..], version))
}

// The datagram is an ordinary query that asks this question.
pub spec fn asks(datagram: [u8], question: Question) -> Bool {
  opaque

  datagram.size >= 12
    and datagram[2] < 8
    and (holds(datagram[4..], question, none) or holds(datagram[4..], question, 0))
}

// The data of the record at `at`, if it's of this type and is about the question's name.
spec fn data_at(bytes: [u8], at: Int, type_code: Int) -> [u8]? {
  size = bytes.be16(at + 10) else return none
  if at < 0 or at + 12 + size > bytes.size { return none }
  if bytes.be16(at) != 0xc00c or bytes.be16(at + 2) != type_code or bytes.be16(at + 4) != 1 {
    return none
  }

  bytes[at + 12..at + 12 + size]
}

spec fn spells(bytes: [u8], at: Int, record: Record) -> Bool {
  match record {
    :a(address) =>
      data_at(bytes, at, 1) is some(body) and body.size == 4 and body.be32(0) == address
    :txt(text) => data_at(bytes, at, 16) is some(body)
      and body.size > 0
      and body[0] == text.size
      and body[1..] == text
    :soa(_) => true
  }
}

// The reply reports no error, and its one answer is this record. An SOA's fields are left out.
pub spec fn gives(reply: [u8], question: Question, record: Record) -> Bool {
  opaque

  reply.size >= 12
    and reply[3] == 0
    and reply.be16(4) == 1
    and reply.be16(6) == 1
    and spells(reply, 16 + name_size(question.labels), record)
}

pub spec fn gives_nothing(reply: [u8]) -> Bool { reply.be16(6) == 0 }

pub spec fn carries(reply: [u8], question: Question, answer: Answer) -> Bool {
  if answer.record is some(record) {
    answer.status is not :ok or gives(reply, question, record)
  } else {
    gives_nothing(reply)
  }
}
