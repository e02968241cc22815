// Where a tray is, as its tile or its badge shows it.
import ./fetching { OutTray }
import ./records { Status }

// A tray's status, without its details. One that's out is `to_fetch` until its lists are signed
// off, and any warning of its own.
pub type Stage = waiting | passed | held | claimed | sorted | to_fetch | signed_off | struck_out

pub fn stage_now(status: Status, out: OutTray?) -> Stage {
  if out is some(found) { stage_while(found) } else { stage_of(status) }
}

pub fn stage_while(out: OutTray) -> Stage {
  if out.is_signed_off { :signed_off } else { :to_fetch }
}

pub table stage_of(status: Status) -> Stage {
  :waiting       => :waiting
  :passed(_)     => :passed
  :held(_)       => :held
  :claimed(_)    => :claimed
  :sorted(_)     => :sorted
  :struck_out(_) => :struck_out
}
