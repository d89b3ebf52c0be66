// These tests run the real main on a simulated network and clock.
import addr
import server/scenarios { checkpoint, run_command, send_sigterm, udp_connect_to, write_bytes }
import ./client

with scenarios

fn with_server(scenario: fn()) {
  scenarios.run(main, settings: ["--listen", "127.0.0.1:8090", "--zone", "BL.example."], () => {
    udp_connect_to("client", 8090)
    scenario()
  })
}

fn send(datagram: [u8]) -> List<u8> { write_bytes("client", datagram, 1s).bytes() }

fn ask(name: Str, type_code: u16 = client.a) -> Text {
  client.summary(send(client.query(name, type_code)))
}

fn name_of(address: Str) -> Text {
  name = (addr.parse(address) else panic("not an address")).reverse_dns_name()
  "{name.trim_suffix(".").trim_suffix("in-addr.arpa").trim_suffix("ip6.arpa")}bl.example"
}

fn look_up(address: Str) -> Text { ask(name_of(address)) }
fn explain(address: Str) -> Text { ask(name_of(address), client.txt) }

test "the standard test address is listed, in both families" {
  with_server(() => {
    expect ask("2.0.0.127.bl.EXAMPLE") == "127.0.0.2"
    expect look_up("::ffff:127.0.0.2") == "127.0.0.2"
    expect explain("127.0.0.2") == "test entry: 0 complaints; never expires"
    expect ask("2.0.0.127.bl.example", client.mx) == "NODATA"
    expect look_up("127.0.0.1") == "NXDOMAIN"
    expect look_up("::ffff:127.0.0.1") == "NXDOMAIN"
  })
}

test "a name exists if an address could be below it" {
  with_server(() => {
    expect ask("bl.example", client.soa) == "type 6"
    for start in ["", "127.", "0.0.127.", "1.0.0.2.", "8.B.d.0.1.0.0.2."] {
      expect ask("{start}bl.example") == "NODATA"
    }

    for start in ["www", "256", "02.0.0.127", "2.0.x.127", "1.2.0.0.127", "0.".repeat(32) + "0"] {
      expect ask("{start}.bl.example") == "NXDOMAIN"
    }
  })
}

test "other domains and classes are refused" {
  with_server(() => {
    expect ask("example") == "REFUSED"
    expect ask("2.0.0.127.xbl.example") == "REFUSED"
    var query = client.query("2.0.0.127.bl.example", client.a)
    query[query.size - 1] = 3
    expect client.summary(send(query)) == "REFUSED"
  })
}

test "the server outlasts junk, and stops cleanly when it's told to" {
  with_server(() => {
    expect send([1, 2, 3]).is_empty()
    expect look_up("127.0.0.2") == "127.0.0.2"
    since = checkpoint()
    send_sigterm()
    expect since.exit_codes() == [0]
  })
}

test "a zone has to be a domain, with room for an IPv6 address" {
  scenarios.run(main, autostart: false, () => {
    for name in ["a..b", ".", "a/b", "x".repeat(64), "x.".repeat(94) + "xx"] {
      result = run_command("--listen 127.0.0.1:8090 --zone {name}")
      expect result.exit_code == 2 and result.stderr.contains("must be a domain")
    }
  })
}
