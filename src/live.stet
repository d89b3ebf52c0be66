// The file that's in use, which the server's tasks share.
import ./blocklist { Blocklist }
import ./complaints { Today }
import ./loading { LoadedFile }

pub shared port Live = Current { get, replace }

pub data Current { file: LoadedFile }

pub fn Current.get(self) -> LoadedFile { @file }
pub fn Current.replace(edit self, take file: LoadedFile) { @file = file }

// Holding just the text during a load lets the old list be freed if midnight replaces it.
pub fn text_in_use() -> Frozen<List<u8>> { Live.get().text }

// The first lookup on a new date works out that day's listings, so no answer is ever a day old.
// A wait between `get` and `replace` could undo a reload, and `uses Live` rules one out.
pub fn blocklist_on(today: Today) -> Frozen<Blocklist> uses Live {
  claim result.day == today

  // A new date keeps the records that were loaded.
  claim any Live.get() returned current { identical(result.records, current.list.records) }
  claim before Live.replace(next) {
    last Live.get returned current and identical(next.list.records, current.list.records)
  }

  latest = Live.get()
  if latest.list.day == today { return latest.list }
  fresh = latest.on(today)
  Live.replace(fresh)
  fresh.list
}
