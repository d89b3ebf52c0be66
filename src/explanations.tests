import addr
import ./client
import ./dns

// The numbers are far beyond what the largest file can hold.
test "the longest explanation, of the longest name, fits in a plain DNS datagram" {
  count = 999_999_999
  network = addr.parse_net("ffff:ffff:ffff:ffff::/64") else panic("not a network")
  text = explain(
    :offender(
      Offense {
        category: :spamtrap,
        complaint_count: count,
        weight: count * 2000,
        expiry: 30_000,
        relapse: 29_990,
      },
      Outbreak { network, offender_count: count, complaint_count: count, expiry: 30_000 },
    )
  )
  datagram = client.with_edns(client.query("x.".repeat(126) + "x", client.txt))
  :accepted(header, query) = dns.read_request(datagram) else panic("it wasn't accepted")
  reply = dns.encode(header, query, dns.Answer { status: :ok, record: :txt(text) })
  expect reply.size <= 512 and client.summary(reply) == text
}
