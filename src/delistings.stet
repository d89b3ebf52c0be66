// The second chances that senders are given, once they've been cleaned up.
import addr { Net }
import ./complaints { Day }

// `network` is in its canonical form, so that two ways to write one delisting are equal.
pub data Delisting { day: Day, network: Net }
