// Which names exist, and what each type of query gets.
import server/scenarios
import ../client
import ./messages { test_entry }
import ./server { ask, explain, look_up, send, with_server }

with scenarios

test "the standard test address is listed, in both families" {
  with_server("# none\n", _ => {
    expect ask("2.0.0.127.bl.EXAMPLE") == "127.0.0.2"
    expect look_up("::ffff:127.0.0.2") == "127.0.0.2"
    expect explain("127.0.0.2") == test_entry
    expect ask("2.0.0.127.bl.example", client.mx) == "NODATA"
    expect look_up("127.0.0.1") == "NXDOMAIN"
    expect look_up("::ffff:127.0.0.1") == "NXDOMAIN"
  })
}

test "a name exists if an address could be below it" {
  with_server("# none\n", _ => {
    expect ask("bl.example", client.soa) == "type 6"
    for start in ["", "127.", "0.0.127.", "1.0.0.2.", "8.B.d.0.1.0.0.2."] {
      expect ask("{start}bl.example") == "NODATA"
    }

    for start in ["www", "256", "02.0.0.127", "2.0.x.127", "1.2.0.0.127", "0.".repeat(32) + "0"] {
      expect ask("{start}.bl.example") == "NXDOMAIN"
    }
  })
}

test "other domains and classes are refused" {
  with_server("# none\n", _ => {
    expect ask("example") == "REFUSED"
    expect ask("2.0.0.127.xbl.example") == "REFUSED"
    var query = client.query("2.0.0.127.bl.example", client.a)
    query[query.size - 1] = 3
    expect client.summary(send(query)) == "REFUSED"
  })
}
