// Complaints and delistings that are dated after today.
import server/scenarios { checkpoint }
import ./messages { bad_network, mistyped_year_warning, one_fresh_malware }
import ./samples { dated_today, mistyped_year }
import ./server {
  expect_unlisted, explain, look_up, set_clock, warnings_since, with_server, write_in_place,
}

with scenarios

test "complaints dated in the future are reported once at startup, and wait for their dates" {
  with_server(mistyped_year, start => {
    expect warnings_since(start) == [mistyped_year_warning]
    expect explain("192.0.2.7") == one_fresh_malware and look_up("192.0.2.8") == "NXDOMAIN"
    scenarios.wait(10s)
    set_clock("2027-01-07T00:00:00Z")
    expect explain("192.0.2.7")
      == "malware: 2 complaints (weight 3857, threshold 1000); expected to expire on 2027-01-19"
    scenarios.wait(10s)
    expect warnings_since(start) == [mistyped_year_warning]
  })
}

test "complaints dated in the future are reported on a reload, if the file is taken up" {
  with_server(mistyped_year, _ => {
    since = checkpoint()
    write_in_place(dated_today)
    scenarios.wait(5s)
    expect since.was_logged("reload: done")
    write_in_place("{mistyped_year}exempt everyone\n")
    scenarios.wait(5s)
    expect since.was_logged("line 5: {bad_network}") and warnings_since(since).is_empty()
    write_in_place(mistyped_year)
    scenarios.wait(10s)
    expect warnings_since(since) == [mistyped_year_warning]
  })
}

test "the server's first check of its file doesn't report it again, even after midnight" {
  with_server(mistyped_year, started_at: "2027-01-06T23:59:59Z", start => {
    scenarios.wait(10s)
    expect warnings_since(start) == [mistyped_year_warning]
  })
}

const future_delistings = dated_today + """
  delist 2027-01-07 192.0.2.7
  delist 2072-01-06 192.0.2.7
  delist 2072-01-06 ::ffff:192.0.2.7\n
  """

test "delistings dated in the future are reported once, and wait for their dates" {
  with_server(future_delistings, start => {
    expect explain("192.0.2.7") == one_fresh_malware
    scenarios.wait(10s)
    set_clock("2027-01-07T00:00:00Z")
    expect_unlisted("192.0.2.7")
    scenarios.wait(10s)
    expect warnings_since(start)
      == ["future-dated delistings: 2; the latest is 2072-01-06, on line 3"]
  })
}

test "future delistings are reported after future complaints, wherever they are in the file" {
  with_server("delist 2027-01-07 ::/0\n{mistyped_year}", start => {
    expect warnings_since(start) == [
      "future-dated complaints: 2; the latest is 2072-01-06, on line 4",
      "future-dated delistings: 1; the latest is 2027-01-07, on line 1",
    ]
  })
}
