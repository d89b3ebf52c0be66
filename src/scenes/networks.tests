// When bad neighbors get a whole network listed.
import server/scenarios
import ./samples { complaints_about, numbered }
import ./server { explain, look_up, set_clock, with_server }

with scenarios

test "five listed addresses get their network listed, and nothing outside it" {
  file = complaints_about(numbered("192.0.2.", 5)) + complaints_about(numbered("2001:db8::", 5))
  with_server(file, _ => {
    for address in ["192.0.2.0", "::ffff:192.0.2.255", "2001:db8::ffff:0:0:0"] {
      expect look_up(address) == "127.0.0.10"
    }

    for address in ["192.0.1.255", "192.0.3.0", "2001:db8:0:1::"] {
      expect look_up(address) == "NXDOMAIN"
    }

    expect look_up("192.0.2.1") == "127.0.0.5"
    expect explain("192.0.2.99")
      == "network 192.0.2.0/24: 5 complaints about 5 listed addresses; expected to expire on 2027-01-14"
  })
}

test "a fifth address doesn't count if it's exempt, unlisted or one of the other four" {
  fifth = each(
    "complaint x 2027-01-06 192.0.2.5 malware\nexempt 192.0.2.5\n",
    "complaint x 2027-01-06 192.0.2.5 spam\n",
    "complaint x 2027-01-06 ::ffff:192.0.2.4 malware\n",
  )
  with_server(complaints_about(numbered("192.0.2.", 4)) + fifth, _ => {
    expect look_up("192.0.2.99") == "NXDOMAIN"
  })
}

test "no number of complaints about one address gets its neighbors listed" {
  flood = complaints_about(["192.0.2.1"], List.filled(1000, (0, "malware")))
  with_server(flood, _ => {
    expect explain("192.0.2.1").starts_with("malware: 1000 complaints ")
    expect look_up("192.0.2.2") == "NXDOMAIN"
  })
}

test "an exempt address isn't listed inside a listed network" {
  file = complaints_about(numbered("192.0.2.", 6))
    + complaints_about(numbered("127.0.0.1", 5))
    + "exempt 192.0.2.6\n"
  with_server(file, _ => {
    expect look_up("192.0.2.6") == "NXDOMAIN"
    expect explain("192.0.2.7").contains(": 5 complaints about 5 listed addresses;")
    expect look_up("127.0.0.1") == "NXDOMAIN" and look_up("127.0.0.3") == "127.0.0.10"
  })
}

test "an offender's expiry allows for a network listing that outlasts its own" {
  file =
    complaints_about(numbered("192.0.2.", 5)) + complaints_about(["192.0.2.91"], [(0, "phishing")])
  with_server(file, _ => {
    expect explain("192.0.2.91").split_text("; ").list() == [
      "phishing: 1 complaint (weight 1500, threshold 1000)",
      "network 192.0.2.0/24: 6 complaints about 6 listed addresses",
      "expected to expire on 2027-01-14",
    ]
    set_clock("2027-01-13T23:59:00Z")
    expect look_up("192.0.2.91") == "127.0.0.10"
    set_clock("2027-01-14T00:00:00Z")
    expect look_up("192.0.2.91") == "NXDOMAIN"
  })
}
