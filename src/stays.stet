// A tray's stays in the shop, which its bookings divide. Its row keeps them in three places: its
// own status, the bookings that stand, and those that were cancelled.
import ./records { Booking, Recount, Remark, Stay, Tray }

// The stay that a tray was in at some check, or else the last one that had ended by then. If it
// began with a booking, `booked_after` is how many checks came before that. `next` is the stay that
// followed it. A cancelled booking counts as never made.
pub data Met { stay: Stay, booked_after: Int?, next: Stay? }

pub fn met_by(check: Int, tray: Tray) -> Met {
  booked = tray.bookings.find_where(it => it.checks_before >= check) else tray.bookings.size
  Met {
    stay: tray.stay(booked),
    booked_after: tray.bookings.get(booked - 1)?.checks_before,
    next: if booked < tray.bookings.size { tray.stay(booked + 1) } else { none },
  }
}

// A stay, and the time after it until the `next` booking. Only the first has no booking that
// `began` it. If a cancellation ended it, the tray may have been signed off after that.
pub data Chapter {
  began: Booking?,
  stay: Stay,
  cancelled: Remark? = none,
  signed_off: Remark? = none,
  next: Booking? = none,
}

// Each of the tray's stays, oldest first, whether or not its booking stands.
pub fn chapters_of(tray: Tray) -> List<Chapter> {
  claim every chapter in result { is_stay_of(tray, chapter.stay) }

  var chapters = List<Chapter>()
  for kept in 0..=tray.bookings.size {
    invariant every chapter in chapters { is_stay_of(tray, chapter.stay) }

    follow_with(edit chapters, Chapter {
      began: tray.bookings.get(kept - 1),
      stay: tray.stay(kept),
    })

    for i, it in tray.cancellations {
      invariant every chapter in chapters { is_stay_of(tray, chapter.stay) }

      if it.bookings_kept == kept { follow_with(edit chapters, cancelled_chapter(tray, i)) }
    }
  }

  chapters
}

fn follow_with(edit chapters: List<Chapter>, take chapter: Chapter) {
  if not chapters.is_empty() { chapters[chapters.size - 1].next = chapter.began }
  chapters.push(chapter)
}

fn cancelled_chapter(tray: Tray, position: Size) -> Chapter {
  it = tray.cancellations[position]
  sign_off = tray.sign_offs.first_where(signed => signed.cancellations_before == position + 1)
  Chapter { began: it.booking, stay: it.stay, cancelled: it.remark, signed_off: sign_off?.remark }
}

// Whether the check with this number was recorded during it.
pub fn Chapter.has_check(self, number: Int) -> Bool {
  (@began is not some(booking) or booking.checks_before < number)
    and (@next is not some(later) or number <= later.checks_before)
}

// The corrections that were made during it.
pub fn recounts_in(chapter: Chapter, tray: Tray) -> [Recount] {
  from tray

  first = chapter.began?.recounts_before else 0
  tray.recounts[first..(chapter.next?.recounts_before else tray.recounts.size)]
}

pub spec fn is_stay_of(tray: Tray, stay: Stay) -> Bool {
  stay.status == tray.status
    or tray.bookings.any(it => it.ended.status == stay.status)
    or tray.cancellations.any(it => it.stay.status == stay.status)
}
