// An IPv4 sender is the same in its plain, mapped and NAT64 forms.
import server/scenarios
import ./messages { one_fresh_malware, test_entry }
import ./samples { complaints_about, numbered }
import ./server { expect_listed, expect_unlisted, explain, look_up, reload_with, with_server }

with scenarios

test "five unrelated senders behind NAT64 get nobody else listed" {
  senders = ["198.51.100.1", "203.0.113.9", "10.1.1.1", "10.2.2.2", "10.3.3.3"]
  file = "exempt 192.0.2.1\n" + complaints_about(senders.map(ipv4 => "64:ff9b::{ipv4}"))
  with_server(file, _ => {
    expect_unlisted("8.8.8.8")
    expect_unlisted("192.0.2.1")
    expect_listed("198.51.100.1", "127.0.0.5", one_fresh_malware)
  })
}

test "an address's three forms share one history, in which an id counts once" {
  file = """
    complaint a 2027-01-06 192.0.2.7 spam
    complaint b 2027-01-06 ::ffff:192.0.2.7 spam
    complaint c 2027-01-06 64:ff9b::c000:207 spam
    complaint a 2027-01-06 64:ff9b::192.0.2.7 spam\n
    """
  with_server(file, _ => {
    expect_listed(
      "192.0.2.7",
      "127.0.0.2",
      "spam: 3 complaints (weight 1200, threshold 1000); expected to expire on 2027-01-09",
    )
  })
}

// 192.0.2.1 is here in two forms.
const four_offenders = complaints_about(numbered("192.0.2.", 3))
  + complaints_about(["64:ff9b::192.0.2.1", "64:ff9b::192.0.2.4"])

const five_offenders = four_offenders + complaints_about(["64:ff9b::192.0.2.5"])

const five_offenders_reason =
  "network 192.0.2.0/24: 6 complaints about 5 listed addresses; expected to expire on 2027-01-14"

test "a sender behind NAT64 counts once, against its IPv4 network" {
  with_server(four_offenders, _ => {
    expect_unlisted("192.0.2.99")
    reload_with(five_offenders)
    expect_listed("192.0.2.99", "127.0.0.10", five_offenders_reason)
  })
}

test "an exempt network inside the NAT64 prefix is the matching IPv4 network" {
  with_server(five_offenders + "exempt 64:ff9b::192.0.2.96/124\n", _ => {
    expect_unlisted("192.0.2.99")
    expect_listed("192.0.2.112", "127.0.0.10", five_offenders_reason)
  })
}

test "exempting the whole NAT64 prefix exempts all of IPv4, and no other address" {
  file = five_offenders + complaints_about(["64:ff9b::1:0:1"]) + "exempt 64:ff9b::/96\n"
  with_server(file, _ => {
    for ipv4 in ["192.0.2.1", "192.0.2.99", "127.0.0.2"] { expect_unlisted(ipv4) }
    expect look_up("64:ff9b::1:0:1") == "127.0.0.5"
  })
}

test "an exempt network that's wider than the NAT64 prefix covers no IPv4 address" {
  exemption = "exempt {each("64:ff9b::/95", "64:ff9b::/64", "::/0")}\n"
  with_server(five_offenders + complaints_about(["64:ff9b::1:0:1"]) + exemption, _ => {
    expect_listed("192.0.2.99", "127.0.0.10", five_offenders_reason)
    expect look_up("64:ff9b::1:0:1") == "NXDOMAIN"
  })
}

test "every other prefix is ordinary IPv6, even if it has an IPv4 address in it" {
  others = complaints_about(["64:ff9b:1::192.0.2.7", "2002:c000:207::", "::192.0.2.7"])
  with_server(complaints_about(numbered("64:ff9b::1:0:", 5)) + others, _ => {
    expect look_up("64:ff9b::2:0:0") == "127.0.0.10"
    expect explain("64:ff9b::2:0:0")
      == "network 64:ff9b::/64: 5 complaints about 5 listed addresses; expected to expire on 2027-01-14"
    expect look_up("64:ff9b:1::192.0.2.7") == "127.0.0.5"
    expect_unlisted("8.8.8.8")
    expect_unlisted("192.0.2.7")
  })
}

test "the two test addresses are the same behind NAT64" {
  with_server(complaints_about(["64:ff9b::127.0.0.1"]), _ => {
    expect_unlisted("127.0.0.1")
    expect_listed("127.0.0.2", "127.0.0.2", test_entry)
  })
}
