// The part of the DNS wire format (RFC 1035) that a blocklist needs: one question in, and at most
// one record out.
part dns_spec

import cursor { Cursor }

pub const max_name_size = 255  // on the wire, with each label's length and the final zero
pub const max_label_size = 63
pub const max_text_size = 217  // what's left of 512 bytes, after the longest question and EDNS
pub const internet_class: u16 = 1

const header_size = 12
const response_flag: u16 = 0x8000
const opcode_mask: u16 = 0x7800
const authoritative_flag: u16 = 0x0400
const recursion_desired_flag: u16 = 0x0100
const pointer_flag: u16 = 0xc000

// EDNS (RFC 6891), which nearly every resolver offers.
const edns_type_code: u16 = 41
const edns_datagram_size: u16 = 1232

pub table RecordType | code: u16 {
  a                  | 1
  soa                | 6
  txt                | 16
  everything         | 255
}

pub table Status  | code: u16 | is_authoritative: Bool {
  ok              | 0         | true
  malformed       | 1         | false
  no_such_name    | 3         | true
  not_implemented | 4         | false
  refused         | 5         | false
  bad_version     | 16        | false
}

// The labels keep the sender's case, since resolvers vary it and check that it comes back.
pub data Question { labels: List<List<u8>>, type_code: u16, class_code: u16 }

// Returns none for a type that a blocklist never has.
pub fn Question.record_type(self) -> RecordType? {
  RecordType.all.first_where(record_type => record_type.code == @type_code)
}

// An `soa` belongs to the zone, which is the question's name without its first `depth` labels.
pub type Record = a(u32) | txt(Text) | soa(depth: Size)

// `authority` tells a resolver how long it may remember that there was no `record` (RFC 2308).
pub data Answer {
  status: Status,
  record: Record? = none,
  authority: Record? = none,
  ttl_seconds: u32 = 0,
}

pub data Header { id: u16, flags: u16 }
pub data Query { question: Question, edns_version: u8? }

pub type Request = ignored | rejected(reply: List<u8>) | accepted(Header, Query)

pub fn read_request(datagram: [u8]) -> Request {
  // Every query is accepted, with its own question, and nothing else is.
  claim if result is :accepted(_, query) {
    asks(datagram, query.question) and is_name(query.question.labels)
  }

  claim every question: Question {
    if asks(datagram, question) { result is :accepted(_, query) and query.question == question }
  }

  claim if result is :rejected(reply) { reply.size <= 512 and gives_nothing(reply) }

  header = read_header(datagram) else return :ignored

  // Two servers that replied to each other's replies would never stop.
  if (header.flags & response_flag) != 0 { return :ignored }
  if (header.flags & opcode_mask) != 0 {
    return :rejected(encode(header, none, Answer { status: :not_implemented }))
  }

  query = read_query(datagram[4..]) catch _ {
    return :rejected(encode(header, none, Answer { status: :malformed }))
  }

  if query.edns_version is some(1..=255) {
    return :rejected(encode(header, query, Answer { status: :bad_version }))
  }

  :accepted(header, query)
}

fn read_header(datagram: [u8]) -> Header? {
  if datagram.size < header_size { return none }
  Header { id: try datagram.be16(0), flags: try datagram.be16(2) }
}

type Malformed {}

// `bytes` begins with the header's four counts.
fn read_query(bytes: [u8]) -> Query {
  claim if succeeds { holds(bytes, result.question, result.edns_version) }
  claim every query: Query {
    if holds(bytes, query.question, query.edns_version) { succeeds and result == query }
  }

  var input = cursor.new(bytes)
  counts = (input.be16(), input.be16(), input.be16(), input.be16())
  (1, 0, 0, additional_count) = counts else fail Malformed {}
  labels = read_name(edit input)
  question = Question { labels, type_code: input.be16(), class_code: input.be16() }
  match additional_count {
    0 => Query { question, edns_version: none }
    1 => Query { question, edns_version: read_edns_version(edit input) }
    else => fail Malformed {}
  }
}

fn read_edns_version(edit input: Cursor) -> u8 {
  claim every version: u8 {
    is_edns(old input.rest, version) == (succeeds and result == version)
  }

  if input.u8() != 0 or input.be16() != edns_type_code { fail Malformed {} }
  _ = input.bytes(3)  // a status, and the sender's size limit, which every reply is within
  version = input.u8()
  _ = input.be16()               // flags
  _ = input.bytes(input.be16())  // options
  version
}

// A question has no earlier name to point to, so a compression pointer is malformed.
fn read_name(edit input: Cursor) -> List<List<u8>> {
  claim succeeds == (labels_at(old input.rest) is some(found) and is_name(found))
  claim if succeeds { labels_at(old input.rest) == result }
  claim if succeeds {
    name_size(result) <= (old input.rest).size
      and input.rest == (old input.rest)[name_size(result)..]
  }

  var labels = List<List<u8>>(), total_size = 1
  loop {
    invariant total_size == name_size(labels) and is_name(labels)
    invariant if labels_at(input.rest) is some(rest) {
      labels_at(old input.rest) == labels + rest
    } else {
      labels_at(old input.rest) is none
    }

    size = Int(input.u8())
    if size == 0 { return labels }
    total_size += 1 + size
    if size > max_label_size or total_size > max_name_size { fail Malformed {} }
    labels.push(input.bytes(size))
  }
}

pub fn encode(header: Header, query: Query?, answer: Answer) -> List<u8> {
  proved require query is not some(Query { question, .. })
    or (is_name(question.labels) and fits(answer, question))
  claim result.size <= 512
  claim if answer.record is none { gives_nothing(result) }
  claim if query is some(Query { question, .. }) { carries(result, question, answer) }
  claim never panics

  echoed_flags = header.flags & (opcode_mask | recursion_desired_flag)
  authority_flag: u16 = if answer.status.is_authoritative { authoritative_flag } else { 0 }
  var out = List<u8>()
  out.put_be16(header.id)
  out.put_be16(response_flag | echoed_flags | authority_flag | (answer.status.code % 16))
  out.put_be16(count_of(query))
  out.put_be16(count_of(answer.record))
  out.put_be16(count_of(answer.authority))
  out.put_be16(count_of(query?.edns_version))

  asked = query?.question else return out
  put_question(edit out, asked)
  if answer.record is some(record) { put_record(edit out, asked, record, answer.ttl_seconds) }
  if answer.authority is some(record) { put_record(edit out, asked, record, answer.ttl_seconds) }
  if query?.edns_version is not none { put_edns(edit out, answer.status) }
  prove if answer.status is :ok { out[3] == 0 }
  prove if answer.record is some(record) { spells(out, 16 + name_size(asked.labels), record) }

  out
}

fn put_question(edit out: List<u8>, question: Question) {
  proved require is_name(question.labels)
  claim out.starts_with(old out)
  claim out.size == old out.size + name_size(question.labels) + 4
  claim never panics

  for label in question.labels { put_string(edit out, label) }

  out.push(0)
  out.put_be16(question.type_code)
  out.put_be16(question.class_code)
}

fn put_edns(edit out: List<u8>, status: Status) {
  out.push(0)  // an empty name
  out.put_be16(edns_type_code)
  out.put_be16(edns_datagram_size)
  out.push(u8(status.code / 16))  // the part that doesn't fit in the header
  out.grow_by(5, 0)               // version 0, with no flags or options
}

fn count_of<T>(item: T?) -> u16 {
  if item is none { 0 } else { 1 }
}

fn put_string(edit out: List<u8>, bytes: [u8]) {
  out.push(u8(bytes.size))
  out.extend(bytes)
}

// Refers to the question's name, without its first `depth` labels.
fn name_pointer(question: Question, depth: Size) -> u16 {
  proved require is_name(question.labels), depth <= question.labels.size
  claim never panics

  pointer_flag | u16(header_size + question.labels[..depth].sum(label => 1 + label.size))
}

fn put_record(edit out: List<u8>, question: Question, record: Record, ttl_seconds: u32) {
  proved require is_name(question.labels), record_fits(record, question)
  claim out.starts_with(old out) and spells(out, old out.size, record)
  claim out.size <= old out.size + 13 + max_text_size
  claim never panics

  owner = name_pointer(question, if record is :soa(depth) { depth } else { 0 })
  var body = List<u8>()
  record_type: RecordType = match record {
    :a(address) => {
      body.put_be32(address)
      :a
    }
    :txt(text) => {
      put_string(edit body, text)
      :txt
    }
    :soa(_) => {
      put_soa(edit body, owner, ttl_seconds)
      :soa
    }
  }

  out.put_be16(owner)
  out.put_be16(record_type.code)
  out.put_be16(internet_class)
  out.put_be32(ttl_seconds)
  out.put_be16(u16(body.size))
  out.extend(body)
}

// An SOA's serial, refresh, retry and expire. Only a zone transfer would use them.
const transfer_fields: [u32; 4] = [1, 3600, 600, 86_400]

fn put_soa(edit out: List<u8>, zone_pointer: u16, negative_ttl_seconds: u32) {
  out.put_be16(zone_pointer)
  put_string(edit out, "postmaster")
  out.put_be16(zone_pointer)
  for field in transfer_fields { out.put_be32(field) }
  out.put_be32(negative_ttl_seconds)
}
