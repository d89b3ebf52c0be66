// Second chances, and relapses.
import server/scenarios
import ./messages { test_entry }
import ./samples { complaints_about, day, numbered }
import ./server {
  expect_listed, expect_unlisted, explain, forms_of, look_up, reload_with, with_server,
}

with scenarios

test "a file may hold just a delisting, which leaves the test entry listed" {
  with_server("delist 2027-01-06 0.0.0.0/0\n", _ => {
    expect_listed("127.0.0.2", "127.0.0.2", test_entry)
    expect_unlisted("127.0.0.1")
  })
}

const two_days_of_malware = complaints_about(["192.0.2.7"], [(-1, "malware"), (0, "malware")])

test "a delisted address isn't listed in any form, whichever form is delisted" {
  with_server(two_days_of_malware + "delist {day(0)} {each(forms_of("192.0.2.7"))}\n", _ => {
    expect_unlisted("192.0.2.7")
  })
}

test "an address relapses when its later complaints are enough to list it" {
  with_server(two_days_of_malware + "delist {day(-1)} 192.0.2.7\n", _ => {
    expect_listed(
      "192.0.2.7",
      "127.0.0.5",
      "malware: 2 complaints (weight 3857, threshold 1000); relapsed 2027-01-06; expected to expire on 2027-01-18",
    )
  })
}

test "a delisted network that's wider than an IPv4 prefix covers no IPv4 address" {
  file = two_days_of_malware + complaints_about(["64:ff9b::1:0:1"])
  with_server(file + "delist {day(0)} {each("64:ff9b::/95", "::/0")}\n", _ => {
    expect look_up("64:ff9b::192.0.2.7") == "127.0.0.5" and look_up("64:ff9b::1:0:1") == "NXDOMAIN"
  })
}

const nearly_relapsed = "delist {day(-4)} 192.0.2.7\n"
  + complaints_about(["192.0.2.7"], [(-6, "malware"), (-5, "malware"), (-1, "spam"), (0, "spam")])

test "new complaints that are too light by themselves don't bring back the old ones" {
  with_server(nearly_relapsed, _ => expect_unlisted("192.0.2.7"))
}

test "after a relapse, the old complaints count toward the category, the count and the expiry" {
  with_server(nearly_relapsed + complaints_about(["192.0.2.7"], [(0, "spam")]), _ => {
    expect_listed(
      "192.0.2.7",
      "127.0.0.5",
      "malware: 5 complaints (weight 3850, threshold 1000); relapsed {day(0)}; expected to expire on {day(13)}",
    )
  })
}

const relapsed_last_week = "delist {day(-8)} 192.0.2.7\n"
  + complaints_about(["192.0.2.7"], List.filled(3, (-9, "malware")) + List.filled(3, (-7, "spam")))

test "a relapse lasts after the new complaints have faded" {
  with_server(relapsed_last_week, _ => {
    expect_listed(
      "192.0.2.7",
      "127.0.0.5",
      "malware: 6 complaints (weight 2940, threshold 1000); relapsed {day(-7)}; expected to expire on {day(4)}",
    )
  })
}

test "a late complaint can move a relapse earlier, and deleting its causes undoes it" {
  delisted = "complaint a {day(-3)} 192.0.2.7 malware\ndelist {day(-2)} 192.0.2.7\n"
  relapsed = delisted + "complaint b {day(0)} 192.0.2.7 phishing\n"
  with_server(relapsed, _ => {
    expect_listed(
      "192.0.2.7",
      "127.0.0.5",
      "malware: 2 complaints (weight 3071, threshold 1000); relapsed {day(0)}; expected to expire on {day(10)}",
    )
    reload_with(relapsed + "complaint c {day(-1)} 192.0.2.7 phishing\n")
    expect_listed(
      "192.0.2.7",
      "127.0.0.4",
      "phishing: 3 complaints (weight 4499, threshold 1000); relapsed {day(-1)}; expected to expire on {day(16)}",
    )
    reload_with(delisted)
    expect_unlisted("192.0.2.7")
  })
}

test "a later delisting sets the complaints aside again, even if it's wider" {
  later = "delist {day(-1)} 192.0.2.0/24\n"
  with_server(each(later + relapsed_last_week, relapsed_last_week + later), _ => {
    expect_unlisted("192.0.2.7")
  })
}

test "a complaint that's set aside still makes a later one last longer" {
  file = complaints_about(["192.0.2.7"], [(-30, "malware"), (0, "malware")])
  with_server(file + "delist {day(-29)} 192.0.2.7\n", _ => {
    expect explain("192.0.2.7")
      == "malware: 1 complaint (weight 2000, threshold 1000); expected to expire on {day(11)}"
  })
}

const six_offenders = complaints_about(numbered("192.0.2.", 6), [(-1, "malware")])

test "a delisted address doesn't count against its network, but is still listed with it" {
  with_server(six_offenders + "delist {day(0)} 192.0.2.1\n", _ => {
    expect_listed(
      "192.0.2.1",
      "127.0.0.10",
      "network 192.0.2.0/24: 5 complaints about 5 listed addresses; expected to expire on {day(7)}",
    )
  })
}

test "a network's listing ends when too many of its offenders are delisted" {
  with_server(six_offenders + "delist {day(0)} 64:ff9b::192.0.2.0/126\n", _ => {
    expect_unlisted("192.0.2.1")
    expect_unlisted("192.0.2.99")
    expect explain("192.0.2.4")
      == "malware: 1 complaint (weight 1857, threshold 1000); expected to expire on {day(7)}"
  })
}

test "the test entry counts against its network until it's delisted, and keeps its own answer" {
  file = complaints_about(List.filled_by(5, index => "127.0.0.{index + 2}"))
  with_server(file, _ => {
    expect_listed(
      "127.0.0.99",
      "127.0.0.10",
      "network 127.0.0.0/24: 5 complaints about 5 listed addresses; expected to expire on {day(8)}",
    )
    expect_listed("127.0.0.2", "127.0.0.2", test_entry)
    reload_with(file + "delist {day(0)} 127.0.0.2\n")
    expect_unlisted("127.0.0.99")
    expect_listed("127.0.0.2", "127.0.0.2", test_entry)
  })
}

const one_of_six_relapsing = complaints_about(numbered("2001:db8::", 6), [(-2, "malware")])
  + complaints_about(["2001:db8::1"], [(0, "phishing")])

const its_relapse = "malware: 2 complaints (weight 3214, threshold 1000); relapsed {day(0)}"

test "each address in a delisted network relapses on its own" {
  with_server(one_of_six_relapsing + "delist {day(-1)} 2001:db8::/48\n", _ => {
    expect look_up("2001:db8::2") == "NXDOMAIN" and look_up("2001:db8::1") == "127.0.0.5"
    expect explain("2001:db8::1") == "{its_relapse}; expected to expire on {day(11)}"
  })
}

test "a relapse comes before the network in an explanation, and an exemption still wins" {
  file = one_of_six_relapsing + "delist {day(-1)} 2001:db8::1\n"
  with_server(file, _ => {
    network = "network 2001:db8::/64: 7 complaints about 6 listed addresses"
    expect explain("2001:db8::1") == "{its_relapse}; {network}; expected to expire on {day(11)}"
    reload_with(file + "exempt 2001:db8::1\n")
    expect look_up("2001:db8::1") == "NXDOMAIN"
  })
}
