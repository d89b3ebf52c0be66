import ./client

fn reply_with(answer: Answer, datagram: [u8]) -> List<u8>? {
  match read_request(datagram) {
    :ignored => none
    :rejected(bytes) => bytes
    :accepted(header, query) => encode(header, query, answer)
  }
}

fn reply(datagram: [u8]) -> List<u8>? {
  reply_with(Answer { status: :ok, record: :a(0x7f00_0002), ttl_seconds: 300 }, datagram)
}

const format_error: List<u8> = [0x12, 0x34, 0x81, 1, 0, 0, 0, 0, 0, 0, 0, 0]

test "a reply repeats the id and the question, in the sender's case" {
  expected: List<u8> = [
    0x12, 0x34, 0x85, 0, 0, 1, 0, 1, 0, 0, 0, 0,
    1, 'x', 2, 'B', 'l', 0, 0, 1, 0, 1,
    0xc0, 12, 0, 1, 0, 1, 0, 0, 1, 44, 0, 4, 127, 0, 0, 2,
  ]
  expect reply(client.query("x.Bl", client.a)) == expected
}

test "a negative reply has the zone's SOA" {
  expected: List<u8> = [
    0x12, 0x34, 0x85, 3, 0, 1, 0, 0, 0, 1, 0, 0,
    1, 'x', 2, 'b', 'l', 0, 0, 1, 0, 1,
    0xc0, 14, 0, 6, 0, 1, 0, 0, 0, 9, 0, 35,
    0xc0, 14, 10, 'p', 'o', 's', 't', 'm', 'a', 's', 't', 'e', 'r', 0xc0, 14,
    0, 0, 0, 1, 0, 0, 14, 16, 0, 0, 2, 88, 0, 1, 81, 128, 0, 0, 0, 9,
  ]
  answer = Answer { status: :no_such_name, authority: :soa(1), ttl_seconds: 9 }
  expect reply_with(answer, client.query("x.bl", client.a)) == expected
}

test "a query that's cut short is malformed, or ignored if it has no whole header" {
  plain = client.query("x.bl", client.a)
  query = each(plain, client.with_edns(plain))
  for size in 0..12 { expect reply(query[..size]) is none }
  for size in 12..query.size { expect reply(query[..size]) == format_error }
}

test "a pointer, a long label, a long name and a second question are malformed" {
  var query = client.query("x.bl", client.a)
  expect reply(concat([query[..12], [0xc0, 12, 0, 1, 0, 1]])) == format_error
  expect reply(client.query("x".repeat(64), client.a)) == format_error
  expect reply(client.query("x.".repeat(126) + "x", client.a)) != format_error
  expect reply(client.query("x.".repeat(126) + "xx", client.a)) == format_error
  query[5] = 2
  expect reply(query) == format_error
}

test "an update isn't implemented" {
  var query = client.query("x.bl", client.a)
  query[2] = 5 << 3
  expected: List<u8> = [0x12, 0x34, 0xa8, 4, 0, 0, 0, 0, 0, 0, 0, 0]
  expect reply(query) == expected
}

test "the reply to a damaged query would itself be ignored" (damage: List<(u8, u8)>) {
  var query = client.query("2.0.0.127.bl", client.a)
  for (at, byte) in damage { query[at % query.size] = byte }
  if reply(query) is some(bytes) { expect bytes[..2] == query[..2] and reply(bytes) is none }
}

test "a query with EDNS gets a reply with EDNS" {
  bytes = reply(client.with_edns(client.query("x.bl", client.a))) else panic("no reply")
  expect client.summary(bytes) == "127.0.0.2"
  expect bytes.be16(10) == 1 and bytes.ends_with([0, 0, 41, 4, 208, 0, 0, 0, 0, 0, 0])
}

test "a later version of EDNS is rejected" {
  expected: List<u8> = [
    0x12, 0x34, 0x81, 0, 0, 1, 0, 0, 0, 0, 0, 1,
    1, 'x', 2, 'b', 'l', 0, 0, 1, 0, 1,
    0, 0, 41, 4, 208, 1, 0, 0, 0, 0, 0,
  ]
  expect reply(client.with_edns(client.query("x.bl", client.a), version: 1)) == expected
}
