// Turns a file's text into a blocklist.
import addr { Addr }
import cores
import error
import settings
import ./blocklist { Blocklist }
import ./complaints { Today }
import ./records

// A reload compares the new text with the one that the list in use came from. The two are one
// value, so that neither can be replaced without the other.
pub type LoadedFile { pub readonly text: Frozen<List<u8>>, pub readonly list: Frozen<Blocklist> }
  claim records.has_records_of(@list.records.value, records.lines_of(@text.value))

// Works out the same file's listings for another day.
pub fn LoadedFile.on(self, today: Today) -> LoadedFile {
  claim result.list.day == today and identical(result.list.records, @list.records)

  LoadedFile { text: @text, list: Frozen.of(Blocklist(@list.records, today)) }
}

// A large file takes seconds to work through, so that's done on another thread.
pub fn load(take text: List<u8>) -> LoadedFile {
  // A list comes from all of a file's text, which isn't empty or cut inside a line.
  claim if succeeds {
    result.text.value == text
      and records.is_whole_file(text)
      and identical(result.list.records.value, records.parse_lines(text))
  }

  today = complaints.day_of(Clock.now())
  computed = cores.compute(() => Frozen.of(blocklist_in(text, today))) catch e {
    fail settings.invalid("--records", "{e}")
  }

  list = computed else fail error.other("the server is stopping")
  LoadedFile { text: Frozen.of(text), list }
}

fn blocklist_in(text: [u8], today: Today) -> Blocklist {
  claim never panics
  claim terminates
  claim if succeeds { records.is_whole_file(text) }
  claim if succeeds { identical(result.records.value, records.parse_lines(text)) }

  // No address that an `exempt` line covers is listed, whatever the other lines say.
  claim if succeeds {
    every line in records.lines_of(text) {
      every sender: Addr {
        if records.exempts(line, sender) { result.look_up(sender) is none }
      }
    }
  }

  Blocklist(Frozen.of(records.parse_whole_file(text)), today)
}
