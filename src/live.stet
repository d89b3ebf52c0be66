// The blocklist that the server's tasks share.
import addr { Addr }
import ./blocklist { Blocklist, Listing }
import ./complaints { Day }

pub shared port Live = Current { look_up, replace }

pub data Current { blocklist: Frozen<Blocklist> }

// The first lookup on a new date works out that day's listings, so no answer is ever a day old.
pub fn Current.look_up(edit self, address: Addr, today: Day) -> Listing? {
  if @blocklist.day != today { @blocklist = Frozen.of(Blocklist(@blocklist.records, today)) }
  @blocklist.look_up(address)
}

pub fn Current.replace(edit self, take blocklist: Frozen<Blocklist>) { @blocklist = blocklist }
