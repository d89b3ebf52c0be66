// Which names exist, and what each type of query gets.
import server/scenarios
import ../client
import ./messages { test_entry }
import ./samples { dated_today }
import ./server { ask, explain, look_up, send, with_server }

with scenarios

test "the standard test address is listed, in both families" {
  with_server("# none\n", _ => {
    expect ask("2.0.0.127.bl.EXAMPLE") == "127.0.0.2"
    expect look_up("::ffff:127.0.0.2") == "127.0.0.2"
    expect explain("127.0.0.2") == test_entry
    expect ask("2.0.0.127.bl.example", client.mx) == "NODATA"
    expect look_up("127.0.0.1") == "NXDOMAIN"
    expect look_up("::ffff:127.0.0.1") == "NXDOMAIN"
  })
}

test "a name exists if an address could be below it" {
  with_server("# none\n", _ => {
    expect ask("bl.example", client.soa) == "type 6"
    for start in ["", "127.", "0.0.127.", "1.0.0.2.", "8.B.d.0.1.0.0.2."] {
      expect ask("{start}bl.example") == "NODATA"
    }

    for start in ["www", "256", "02.0.0.127", "2.0.x.127", "1.2.0.0.127", "0.".repeat(32) + "0"] {
      expect ask("{start}.bl.example") == "NXDOMAIN"
    }
  })
}

test "ANY gets just an address's A record, or the zone's SOA" {
  with_server(dated_today, _ => {
    listed = send(client.query("7.2.0.192.bl.example", client.any_type))
    expect client.summary(listed) == "127.0.0.5" and client.record_types(listed).0 == [client.a]
    expect ask("8.2.0.192.bl.example", client.any_type) == "NXDOMAIN"
    expect client.record_types(send(client.query("bl.example", client.any_type))).0 == [client.soa]
  })
}

test "the zone has no NS record" {
  with_server(dated_today, _ => {
    reply = send(client.query("bl.example", client.ns))
    expect client.summary(reply) == "NODATA" and client.record_types(reply).1 == [client.soa]
  })
}

test "other domains and classes are refused" {
  with_server("# none\n", _ => {
    expect ask("example") == "REFUSED"
    expect ask("2.0.0.127.xbl.example") == "REFUSED"
    var query = client.query("2.0.0.127.bl.example", client.a)
    query[query.size - 1] = 3
    expect client.summary(send(query)) == "REFUSED"
  })
}
