// The blocklist's domain, and what the names under it stand for (RFC 5782).
import addr { Addr }
import ./dns

const ipv6_label_count = 32

// An IPv6 address has to fit in front of the zone. A name is two bytes longer on the wire.
pub const max_zone_size = dns.max_name_size - 2 * ipv6_label_count - 2

pub type Zone { labels: List<Text> }

pub Zone is Shown {
  fn text(self) -> Text { @labels.join(".") }
}

pub Zone is FromText {
  misfit = "must be a domain of at most 189 characters, such as bl.example.org"

  fn read(text: Str) -> Zone? {
    name = text.trim_suffix(".")
    if name.size > max_zone_size or not name.split('.').all(is_host_label) { return none }
    Zone { labels: name.split('.').map(label => label.lower_ascii()) }
  }
}

fn is_host_label(label: Str) -> Bool {
  1 <= label.size <= dns.max_label_size
    and label.bytes.all(byte => byte.is_letter() or byte.is_digit() or byte is '-' | '_')
}

spec fn Zone.is_suffix_of(self, name: [List<u8>]) -> Bool {
  name.size >= @labels.size and every index, label in @labels {
    name[name.size - @labels.size + index].equals_no_case_ascii(label)
  }
}

// Returns how many of a name's labels come before the zone, or none if it's outside the zone.
pub fn Zone.depth_of(self, name: [List<u8>]) -> Size? {
  claim (result is not none) == @is_suffix_of(name)
  claim if result is some(depth) { depth == name.size - @labels.size }

  depth = try Size.of(name.size - @labels.size)
  for index, label in @labels {
    if not name[depth + index].equals_no_case_ascii(label) { return none }
  }

  depth
}

// An address's name has its bytes from last to first, each as a decimal number for IPv4, or as two
// hex digits for IPv6.
pub spec fn is_name_of(address: Addr, labels: [List<u8>]) -> Bool {
  opaque

  claim if result { labels.size > 0 }

  bytes = addr.bytes_of(address).reversed()
  if address is :v4(_) { spell_octets(labels, bytes) } else { spell_nibbles(labels, bytes) }
}

spec fn spell_octets(labels: [List<u8>], bytes: [u8]) -> Bool {
  labels.size == bytes.size and every at, byte in bytes { labels[at] == decimal(byte) }
}

spec fn spell_nibbles(labels: [List<u8>], bytes: [u8]) -> Bool {
  labels.size == 2 * bytes.size and every at, byte in bytes {
    spells_nibble(labels[2 * at], byte % 16) and spells_nibble(labels[2 * at + 1], byte / 16)
  }
}

spec fn spells_nibble(label: [u8], value: Int) -> Bool {
  label.size == 1 and digit_of(label[0]) == value
}

// Reads a reversed address: four decimal numbers, or 32 hex digits.
pub fn address_of(labels: [List<u8>]) -> Addr? {
  claim if result is some(address) { is_name_of(address, labels) }
  claim every address: Addr {
    if is_name_of(address, labels) { result == address }
  } by {
    prove addr.bytes_of(address).reversed().reversed() == addr.bytes_of(address)
  }

  bytes = try match labels.size {
    4 => read_octets(labels)
    zone.ipv6_label_count => read_nibbles(labels)
    else => none
  }

  addr.from_bytes(bytes.reversed())
}

fn read_octets(labels: [List<u8>]) -> List<u8>? {
  claim if result is some(bytes) { spell_octets(labels, bytes) }
  claim every bytes: List<u8> {
    if spell_octets(labels, bytes) { result == bytes }
  }

  var octets = List<u8>()
  for label in labels { octets.push(try octet_of(label)) }
  octets
}

fn read_nibbles(labels: [List<u8>]) -> List<u8>? {
  require labels.size == ipv6_label_count
  claim if result is some(bytes) { spell_nibbles(labels, bytes) }
  claim every bytes: List<u8> {
    if spell_nibbles(labels, bytes) { result == bytes }
  }

  var pairs = List<u8>()
  for at in 0..labels.size / 2 {
    pairs.push((try nibble_of(labels[2 * at + 1])) * 16 + (try nibble_of(labels[2 * at])))
  }

  pairs
}

// Whether more labels in front of these could make an address.
pub fn has_addresses_below(labels: [List<u8>]) -> Bool {
  (labels.size < 4 and labels.all(label => octet_of(label) is not none))
    or (labels.size < ipv6_label_count and labels.all(label => nibble_of(label) is not none))
}

fn octet_of(label: [u8]) -> u8? {
  claim every octet: u8 { (result == octet) == (label == decimal(octet)) } by { one_decimal(label) }

  if label.size > 1 and label[0] == '0' { return none }
  u8.of(try label.parse_digits(10))
}

fn nibble_of(label: [u8]) -> u8? {
  claim every nibble: u8 {
    (result == nibble) == (nibble < 16 and spells_nibble(label, nibble))
  }

  [digit] = label else return none
  u8(try digit.to_digit(16))
}
