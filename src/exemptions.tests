const networks: List<Text> = [
  "192.0.2.1", "192.0.2.0/25", "0.0.0.0/0", "::ffff:192.0.2.128/121", "::ffff:0:0/96",
  "2001:db8::1", "2001:db8::/32", "::/0",
]

const addresses: List<Text> = [
  "192.0.1.255", "192.0.2.0", "192.0.2.1", "192.0.2.127", "192.0.2.128", "::ffff:192.0.2.1",
  "::192.0.2.1", "2001:db8::1", "2001:db8::2", "2001:db9::",
]

test "two exemptions cover just the addresses that either contains" {
  chosen =
    [each(networks), each(networks)].map(text => addr.parse_net(text) else panic("not a network"))
  var exemptions = Exemptions()
  for network in chosen { exemptions.add(network) }
  for text in addresses {
    address = addr.parse(text) else panic("not an address")
    expect exemptions.covers(address) == chosen.any(network => network.contains(address))
  }
}
