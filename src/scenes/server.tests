// Runs the real main on a simulated network and clock, for the tests in this folder and main.tests.
import io
import time
import server/scenarios { checkpoint, run_command, udp_connect_to, write_bytes }
import ../client { name_of }
import ../main

pub const arguments = "--listen 127.0.0.1:8090 --zone BL.example. --records records.txt"
pub const noon = "2027-01-06T12:00:00Z"

// Runs `scenario` against a server whose file holds `contents`. It's given the point just before
// the start, from which to read the log.
pub fn with_server(contents: [u8], started_at: Str = noon, scenario: fn(scenarios.Checkpoint)) {
  scenarios.run(main.main, autostart: false, files: [("records.txt", contents)], () => {
    set_clock(started_at)
    start = checkpoint()
    scenarios.start(arguments.words().map(word => copy word))
    udp_connect_to("client", 8090)
    scenario(start)
  })
}

pub fn set_clock(timestamp: Str) {
  moment = time.parse(timestamp) else panic("not a timestamp")
  scenarios.move_clock(moment - Moment.from_ms(checkpoint().at))
}

pub fn send(datagram: [u8]) -> List<u8> { write_bytes("client", datagram, 1s).bytes() }

pub fn ask(name: Str, type_code: u16 = client.a) -> Text {
  client.summary(send(client.query(name, type_code)))
}

pub fn look_up(address: Str) -> Text { ask(name_of(address)) }
pub fn explain(address: Str) -> Text { ask(name_of(address), client.txt) }

pub fn forms_of(ipv4: Str) -> List<Text> { [ipv4, "::ffff:{ipv4}", "64:ff9b::{ipv4}"] }

// Expects the same A and TXT records for all three forms of an IPv4 address.
pub fn expect_listed(ipv4: Str, code: Str, explanation: Str) {
  for address in forms_of(ipv4) {
    expect look_up(address) == code and explain(address) == explanation
  }
}

pub fn expect_unlisted(ipv4: Str) {
  for address in forms_of(ipv4) {
    // The name of four single digits is also the start of IPv6 names.
    outcome = if address.size == "8.8.8.8".size { "NODATA" } else { "NXDOMAIN" }
    expect look_up(address) == outcome and explain(address) == outcome
  }
}

pub fn write_in_place(contents: [u8]) { scenarios.write_file("records.txt", contents) }
pub fn rename_into_place(contents: [u8]) { io.save("records.txt", contents) }

pub fn append_in_place(text: Str) {
  contents = scenarios.read_file("records.txt") else panic("the file is there")
  write_in_place(contents + text)
}

pub fn send_sighup() { scenarios.reload_config([]) }

// Writes the file, sends SIGHUP, and gives the server time to read it.
pub fn reload_with(contents: [u8]) {
  scenarios.reload_config([("records.txt", contents)])
  scenarios.wait(100ms)
}

pub fn warnings_since(since: scenarios.Checkpoint) -> List<Text> {
  since.log_lines().filter(line => line.contains("future") or line.contains("skipped"))
}

// Expects the file to be refused by the running server, and at another's startup.
pub fn expect_refused(contents: [u8], message: Str) {
  since = checkpoint()
  reload_with(contents)
  expect since.was_logged(message) and not since.was_logged("reload: done")
  expect warnings_since(since).is_empty()

  result = run_command(arguments)
  expect result.exit_code == 2 and result.stderr.contains(message)
  expect not result.stderr.contains("skipped")
}
