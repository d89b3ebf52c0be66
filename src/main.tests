// Starting and stopping. The other tests of the whole server are in scenes/, by subject.
import server/scenarios { checkpoint, run_command, send_sigterm }
import ./client
import ./scenes/messages { bad_date }
import ./scenes/samples { mistyped_year, unknown_category }
import ./scenes/server { arguments, look_up, send, with_server, write_in_place }

with scenarios

test "a zone has to be a domain, with room for an IPv6 address" {
  scenarios.run(main, autostart: false, () => {
    for name in ["a..b", ".", "a/b", "x".repeat(64), "x.".repeat(94) + "xx"] {
      result = run_command(arguments.replace("BL.example.", name))
      expect result.exit_code == 2 and result.stderr.contains("must be a domain")
    }
  })
}

test "the server doesn't start if its file is missing or has a mistake" {
  scenarios.run(main, autostart: false, () => {
    expect run_command(arguments).exit_code == 2
    write_in_place("\ndelist yesterday 192.0.2.1\n")
    result = run_command(arguments)
    expect result.exit_code == 2 and result.stderr.contains("line 2: {bad_date}")
  })
}

test "a server that can't listen has taken up no file, and gives no warnings" {
  with_server(mistyped_year + unknown_category, _ => {
    result = run_command(arguments)
    expect result.exit_code == 1 and not result.stderr.contains("future")
    expect not result.stderr.contains("skipped")
  })
}

test "the server outlasts junk, and stops cleanly when it's told to" {
  with_server("# none\n", _ => {
    expect send([1, 2, 3]).is_empty()
    var padded = client.query("2.0.0.127.bl.example", client.a)
    padded.grow_to(4096, 0)
    expect client.summary(send(padded)) == "127.0.0.2"
    padded.push(0)
    expect send(padded).is_empty()
    expect look_up("127.0.0.2") == "127.0.0.2"
    since = checkpoint()
    send_sigterm()
    expect since.exit_codes() == [0]
  })
}
