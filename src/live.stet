// The blocklist that the server's tasks share.
import addr { Addr }
import ./blocklist { Blocklist, Listing }
import ./complaints { Day }

pub shared port Live = Current { look_up }

pub data Current { blocklist: Blocklist }

// The first lookup on a new date works out that day's listings, so no answer is ever a day old.
pub fn Current.look_up(edit self, address: Addr, today: Day) -> Listing? {
  if @blocklist.day != today { @blocklist = Blocklist(@blocklist.records, today) }
  @blocklist.look_up(address)
}
