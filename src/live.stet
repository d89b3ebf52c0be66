// The blocklist that the server's tasks share.
import ./blocklist { Blocklist }
import ./complaints { Today }

pub shared port Live = Current { get, replace }

pub data Current { blocklist: Frozen<Blocklist> }

pub fn Current.get(self) -> Frozen<Blocklist> { @blocklist }
pub fn Current.replace(edit self, take blocklist: Frozen<Blocklist>) { @blocklist = blocklist }

// The first lookup on a new date works out that day's listings, so no answer is ever a day old.
// A wait between `get` and `replace` could undo a reload, and `uses Live` rules one out.
pub fn blocklist_on(today: Today) -> Frozen<Blocklist> uses Live {
  claim result.day == today

  // A new date keeps the records that were loaded.
  claim any Live.get() returned current { identical(result.records, current.records) }
  claim before Live.replace(next) {
    last Live.get returned current and identical(next.records, current.records)
  }

  latest = Live.get()
  if latest.day == today { return latest }
  fresh = Frozen.of(Blocklist(latest.records, today))
  Live.replace(fresh)
  fresh
}
