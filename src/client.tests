// A DNS client for tests, which shares no code with the server.
import addr
import cursor

pub const a: u16 = 1
pub const ns: u16 = 2
pub const soa: u16 = 6
pub const mx: u16 = 15
pub const txt: u16 = 16
pub const any_type: u16 = 255

pub fn name_of(address: Str) -> Text {
  name = (addr.parse(address) else panic("not an address")).reverse_dns_name()
  "{name.trim_suffix(".").trim_suffix("in-addr.arpa").trim_suffix("ip6.arpa")}bl.example"
}

pub fn query(name: Str, type_code: u16) -> List<u8> {
  var bytes: List<u8> = [0x12, 0x34, 1, 0, 0, 1, 0, 0, 0, 0, 0, 0]
  for label in name.split('.') {
    bytes.push(u8(label.size))
    bytes.extend(label)
  }

  bytes.push(0)
  bytes.put_be16(type_code)
  bytes.put_be16(1)
  bytes
}

// Returns a reply's address or text, or else the usual name of its outcome, such as NXDOMAIN.
pub fn summary(reply: [u8]) -> Text {
  status = reply[3] & 15
  if status != 0 {
    return ["FORMERR", "SERVFAIL", "NXDOMAIN", "NOTIMP", "REFUSED"][status - 1]
  }

  if reply.be16(6) == 0 { return "NODATA" }

  var input = cursor.new(reply[12..])
  _ = input.bytes_until(0)
  _ = input.bytes(6)  // the rest of the question, and the record's owner
  type_code = input.be16()
  _ = input.bytes(6)  // the class and the TTL
  body = input.bytes(input.be16())
  if type_code == a { return body.map(byte => "{byte}").join(".") }
  if type_code == txt { body[1..][..body[0]].utf8_lossy() } else { "type {type_code}" }
}

// Returns the types of a reply's answers, and those of its authority records.
pub fn record_types(reply: [u8]) -> (List<u16>, List<u16>) {
  var header = cursor.new(reply[6..12])
  var input = cursor.new(reply[12..])
  _ = input.bytes_until(0)
  _ = input.bytes(4)  // the rest of the question
  answers = read_types(edit input, header.be16())
  (answers, read_types(edit input, header.be16()))
}

fn read_types(edit input: cursor.Cursor, count: u16) -> List<u16> {
  var types = List<u16>()
  for _ in 0..count {
    _ = input.bytes(2)  // the record's owner
    types.push(input.be16())
    _ = input.bytes(6)  // the class and the TTL
    _ = input.bytes(input.be16())
  }

  types
}

// Adds an EDNS record with a cookie, as resolvers do.
pub fn with_edns(take bytes: List<u8>, version: u8 = 0) -> List<u8> {
  bytes[11] = 1
  bytes.extend([0, 0, 41, 16, 0, 0, version, 0x80, 0, 0, 12, 0, 10, 0, 8])
  bytes.extend("a cookie")
  bytes
}
