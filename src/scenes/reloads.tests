// When a changed file is taken up.
import sim
import tasks
import server/scenarios { checkpoint, udp_connect_to, write_bytes }
import ../client { name_of }
import ./messages { bad_network, not_reloaded }
import ./samples {
  complaints_about, dated_today, numbered, one_of_each, second_sender, two_senders,
}
import ./server {
  append_in_place, expect_unlisted, explain, look_up, reload_with, rename_into_place, set_clock,
  with_server, write_in_place,
}

with scenarios

test "changes to the file are taken up, and reading it again adds nothing" {
  with_server(one_of_each, _ => {
    reload_with("{one_of_each}exempt 192.0.2.4\n")
    expect look_up("192.0.2.4") == "NXDOMAIN"
    expect explain("192.0.2.1").starts_with("spam: 3 complaints ")

    write_in_place("{one_of_each}complaint a4 2027-01-06 192.0.2.1 spam\n")
    scenarios.wait(5s)
    expect look_up("192.0.2.4") == "127.0.0.5"
    expect explain("192.0.2.1").starts_with("spam: 4 complaints ")
  })
}

test "a renamed file is taken up at the next check, and one that's edited at the check after" {
  is_renamed = each(false, true)
  with_server(dated_today, start => {
    scenarios.wait(3s)
    if is_renamed {
      rename_into_place(second_sender)
    } else {
      write_in_place(second_sender)
      scenarios.wait(2s)
    }

    expect start.log_lines().is_empty()
    scenarios.wait(2s)
    expect start.log_lines() == ["reload: done"] and look_up("192.0.2.8") == "127.0.0.5"
  })
}

test "a refused file is tried again after 2, 4 and 8 seconds, and so on up to a minute" {
  with_server(dated_today, start => {
    reload_with("exempt everyone\n")
    scenarios.wait(15s)
    expect start.log_lines() == List.filled(4, "{not_reloaded}: --records: line 1: {bad_network}")
    scenarios.wait(5m)
    since = checkpoint()
    scenarios.wait(61s)
    expect since.was_logged(not_reloaded)
  })
}

test "a file that has shrunk to less than half is taken up with a warning" {
  with_server(two_senders + two_senders, start => {
    reload_with(two_senders)
    reload_with("# none\n")
    expect start.log_lines() == [
      "reload: done",
      "reload: done",
      "reload: WARNING: records.txt had 82 bytes and now has 7. Was it truncated?",
    ]
  })
}

test "a file that's being rewritten in place isn't taken up until the writer pauses" {
  seconds = each(6, 30)
  with_server(dated_today + "exempt 192.0.2.7\n", start => {
    scenarios.wait(4s)
    var file = copy two_senders
    for _ in 0..2 * seconds {
      write_in_place(file)
      scenarios.wait(500ms)
      expect look_up("192.0.2.7") == "NXDOMAIN"
      file += "# more to come\n"
    }

    expect start.log_lines().count(line => line.contains("a file keeps changing"))
      == if seconds == 6 { 0 } else { 1 }
    write_in_place(file + "exempt 192.0.2.7\n")
    scenarios.wait(5s)
    expect look_up("192.0.2.7") == "NXDOMAIN" and look_up("192.0.2.8") == "127.0.0.5"
  })
}

test "a file that only grows is taken up while the appends go on" {
  with_server(dated_today, _ => {
    scenarios.wait(4s)
    append_in_place("exempt 192.0.2.7\n")
    for count in 1..=7 {
      scenarios.wait(1s)
      append_in_place("complaint n{count} 2027-01-06 10.0.{count}.1 malware\n")
    }

    expect_unlisted("192.0.2.7")
    expect look_up("10.0.1.1") == "127.0.0.5"
  })
}

// Each kind of edit but an append drops the file's earlier lines.
type Edit = appended | rewritten | rewritten_with_sighup
type Tenths = Int where 1 <= it <= 19  // of a second, which is too short for a pause
type EditCount = Int where 1 <= it <= 12
data Burst { kind: Edit, count: EditCount, gap: Tenths }
type Bursts = List<Burst> where it.size <= 6

// Each edit adds a sender, and `due` is when it has to be listed by, or none if it mustn't be yet.
data Addition { address: Text, due: Int? }

test "with no pause in the edits, what extends the file in use is soon listed, and nothing else is" (
  bursts: Bursts,
) {
  set_time_limit(120s)
  with_server(dated_today, _ => {
    var additions = List<Addition>(), extends_file_in_use = true, edit_count = 0
    for burst in bursts {
      for _ in 0..burst.count {
        edit_count += 1
        address = "10.0.{edit_count}.1"
        line = complaints_about([address])
        longer_file = line + "# padding\n".repeat(10 * edit_count)
        match burst.kind {
          :appended => append_in_place(line)
          :rewritten => write_in_place(longer_file)
          :rewritten_with_sighup => reload_with(longer_file)
        }

        if burst.kind is not :appended {
          additions.clear()
          extends_file_in_use = burst.kind is :rewritten_with_sighup
        }

        due: Int? = if extends_file_in_use { scenarios.now() + 2500 } else { none }
        additions.push(Addition { address, due })
        scenarios.wait(100ms * burst.gap)
        if additions.last_where(added => added.due is some(time) and time <= scenarios.now())
            is some(added) {
          expect look_up(added.address) == "127.0.0.5"
        }

        if not extends_file_in_use { expect look_up(additions[0].address) == "NXDOMAIN" }
      }
    }

    scenarios.wait(5s)
    expect additions.all(added => look_up(added.address) == "127.0.0.5")
  })
}

test "lookups that race with a reload and a new date see one whole file, and don't undo the reload" {
  file = complaints_about(numbered("192.0.2.", 6))
  with_server(file, _ => {
    for index in 0..3 { udp_connect_to("client-{index}", 8090) }
    set_clock("2027-01-07T00:00:00Z")

    // The simulation may freeze the whole server at a file operation, for longer than a client
    // waits.
    sim.set_max_delay(100ms)
    simulate(only: [], () => {
      _ = tasks.all(
        () => scenarios.reload_config([("records.txt", file + "exempt 192.0.2.6\n")]),
        () => tasks.map_index(3, index => {
          reply = write_bytes("client-{index}", client.query(name_of("192.0.2.99"), client.txt), 1s)
          text = client.summary(reply.bytes())
          expect [5, 6].any(count => text.contains(": {count} complaints about {count} listed"))
        }),
      )
    })

    scenarios.wait(1s)
    expect look_up("192.0.2.6") == "NXDOMAIN"
  })
}
