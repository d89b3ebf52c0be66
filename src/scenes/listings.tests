// An address's own listing, from its complaints to its expiry.
import server/scenarios
import ../client { name_of }
import ./messages { one_fresh_malware }
import ./samples { dated_today, day, one_of_each }
import ./server { explain, look_up, send, set_clock, with_server }

with scenarios

test "a listing has a category code and an explanation, which loading twice doesn't change" {
  with_server(one_of_each.repeat(each(1, 2)), _ => {
    expect look_up("192.0.2.1") == "127.0.0.2"
    expect look_up("192.0.2.2") == "127.0.0.3"
    expect look_up("2001:db8::a1") == "127.0.0.4"
    expect look_up("::ffff:192.0.2.4") == "127.0.0.5"
    expect look_up("192.0.2.5") == "NXDOMAIN"
    expect look_up("127.0.0.1") == "NXDOMAIN"
    expect explain("192.0.2.1")
      == "spam: 3 complaints (weight 1200, threshold 1000); expected to expire on 2027-01-09"
    expect explain("192.0.2.4") == one_fresh_malware
    expect explain("192.0.2.5") == "NXDOMAIN"
  })
}

test "ids that differ only in case are separate complaints" {
  file = """
    complaint a 2027-01-06 192.0.2.7 spam
    complaint A 2027-01-06 192.0.2.7 spamtrap\n
    """
  with_server(file, _ => {
    expect look_up("192.0.2.7") == "127.0.0.3"
    expect explain("192.0.2.7")
      == "spamtrap: 2 complaints (weight 1100, threshold 1000); expected to expire on {day(2)}"
  })
}

fn ttl_of(address: Str) -> u32? {
  reply = send(client.query(name_of(address), client.a))
  reply.be32(reply.size - 10)
}

test "a listing ends as its expiry date begins, even in a resolver's cache" {
  with_server(one_of_each, _ => {
    expect ttl_of("192.0.2.1") == 300
    set_clock("2027-01-08T23:59:29.5Z")
    expect ttl_of("192.0.2.1") == 30
    expect look_up("192.0.2.1") == "127.0.0.2"
    scenarios.wait(31s)
    expect look_up("192.0.2.1") == "NXDOMAIN"

    set_clock("2027-01-08T12:00:00Z")  // A clock that was wrong has been put back.
    expect look_up("192.0.2.1") == "127.0.0.2"
  })
}

test "an exemption wins, wherever it is in the file" {
  exemptions = "exempt 192.0.2.0/30\nexempt 2001:db8::a1  # a partner\nexempt 127.0.0.2\n"
  with_server(each(exemptions + one_of_each, one_of_each + exemptions), _ => {
    for address in ["192.0.2.1", "::ffff:192.0.2.2", "2001:db8::a1", "127.0.0.2"] {
      expect look_up(address) == "NXDOMAIN" and explain(address) == "NXDOMAIN"
    }

    expect look_up("192.0.2.4") == "127.0.0.5"
  })
}

test "a comment runs on past a form feed or a Unicode line separator, and hides an exemption" {
  with_server(dated_today + "# note{each("\u{c}", "\u{2028}")}exempt 192.0.2.7\n", start => {
    expect look_up("192.0.2.7") == "127.0.0.5" and explain("192.0.2.7") == one_fresh_malware
    scenarios.wait(10s)
    expect start.log_lines().is_empty()
  })
}

// Each address is tried against 128 prefix lengths, which is more work than a server usually allows
// for one request.
test "a file that's slow to work through is still served after midnight" {
  set_time_limit(300s)
  var file = ""
  for length in 1..=128 { file += "exempt 8000::/{length}\n" }
  for id in 0..1_500_000 {
    file += "complaint {id} 2027-01-06 2001:{id / 1000}:{id % 1000}::1 malware\n"
  }

  with_server(file, _ => {
    set_clock("2027-01-07T00:00:00Z")
    expect explain("2001:0:1::1").starts_with("malware: 1 complaint (weight 1857,")
  })
}
