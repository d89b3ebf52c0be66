// The blocklist's domain, and what the names under it stand for (RFC 5782).
import addr { Addr }
import ./dns

const ipv6_label_count = 32

// An IPv6 address has to fit in front of the zone. A name is two bytes longer on the wire.
pub const max_zone_size = dns.max_name_size - 2 * ipv6_label_count - 2

pub type Zone { labels: List<Text> }

pub Zone is Shown {
  fn text(self) -> Text { @labels.join(".") }
}

pub Zone is FromText {
  misfit = "must be a domain of at most 189 characters, such as bl.example.org"

  fn read(text: Str) -> Zone? {
    name = text.trim_suffix(".")
    if name.size > max_zone_size or not name.split('.').all(is_host_label) { return none }
    Zone { labels: name.split('.').map(label => label.lower_ascii()) }
  }
}

fn is_host_label(label: Str) -> Bool {
  1 <= label.size <= dns.max_label_size
    and label.bytes.all(byte => byte.is_letter() or byte.is_digit() or byte is '-' | '_')
}

// Returns how many of a name's labels come before the zone, or none if it's outside the zone.
pub fn Zone.depth_of(self, name: [List<u8>]) -> Size? {
  depth = try Size.of(name.size - @labels.size)
  for index, label in @labels {
    if not name[depth + index].equals_no_case_ascii(label) { return none }
  }

  depth
}

// Reads a reversed address: four decimal numbers, or 32 hex digits.
pub fn address_of(labels: [List<u8>]) -> Addr? {
  octets = labels.filter_map(label => octet_of(label))
  if labels.size == 4 { return addr.from_bytes(octets.reversed()) }

  if labels.size != ipv6_label_count { return none }
  var bytes = List<u8>()
  for pair in labels.chunks(2) {
    bytes.push((try nibble_of(pair[1])) * 16 + (try nibble_of(pair[0])))
  }

  addr.from_bytes(bytes.reversed())
}

// Whether more labels in front of these could make an address.
pub fn has_addresses_below(labels: [List<u8>]) -> Bool {
  (labels.size < 4 and labels.all(label => octet_of(label) is not none))
    or (labels.size < ipv6_label_count and labels.all(label => nibble_of(label) is not none))
}

fn octet_of(label: [u8]) -> u8? {
  if label.size > 1 and label[0] == '0' { return none }
  u8.of(try label.parse_digits(10))
}

fn nibble_of(label: [u8]) -> u8? {
  [digit] = label else return none
  u8(try digit.to_digit(16))
}
