// The rows that the server saves. A form shows the message that follows each `where`.

pub type MachineName = Text
  where not it.is_blank() and it.char_count() <= 40, "Enter a name of up to 40 characters."

pub type PartName = Text
  where not it.is_blank() and it.char_count() <= 80, "Name the part, in up to 80 characters."

pub type Note = Text where it.char_count() <= 300, "Keep it to 300 characters."

pub type Reason = Text
  where not it.is_blank() and it.char_count() <= 300, "Write a few words, up to 300 characters."

pub type Contents = Int where 1 <= it <= 1_000_000, "Enter a number of parts from 1 to 1,000,000."
pub type Count = Int where 0 <= it <= 1_000_000, "Enter a number of parts, or 0."
pub type CheckInterval = Int where 1 <= it <= 100, "Enter a number of trays from 1 to 100."

// A check rewrites its machine's waiting trays in one save, which can write 64 MiB. A correction
// adds up to 1.3 KB to its tray, so within these limits they come to less than half of that.
pub const most_waiting_trays = 2_000
pub const most_recounts_while_waiting = 10

// What a machine is making, and how many of its trays may wait before a check is due.
pub data Setup {
  name: MachineName,
  part: PartName,
  tray_size: Contents,
  check_every: CheckInterval,
}

// `stopped_by` is the number of the machine's latest failure, until that has been fixed.
// `checks_before_part` is how many checks it had had when its part was last changed.
pub data Machine {
  setup: Setup,
  stopped_by: Int? = none,
  is_retired: Bool = false,
  checks_before_part: Int = 0,
}

// Who did something, and when.
pub data Stamp { by: Text, at: Moment }

// What someone wrote to explain a fix, a correction, a sign-off or a cancellation.
pub data Remark { note: Reason, made: Stamp }

// `while_held` is false for every correction that an earlier build saved.
pub data Recount { was: Contents, became: Contents, remark: Remark, while_held: Bool = false }

// A machine's id, and a tray's number on that machine.
pub type TrayKey = (Text, Int)

pub data Counts { good: Count, rejected: Count }

// The sorter's stamp has the time of their claim, and then that of the release.
// Until the release, read its counts with `new_faults.counts_so_far`. Read `checks_at_release` with
// `checks_before_release`.
pub data Sorting { failure: Int, sorter: Stamp, counts: Counts, checks_at_release: Int = 0 }

// How many checks the machine had had at the release, which shows what the sorter was told to look
// for. It's none until then, and on a tray that an earlier build released.
pub fn Sorting.checks_before_release(self) -> Int? {
  if @checks_at_release == 0 { none } else { @checks_at_release }
}

// A `check` or a `failure` is the number of one of the machine's checks.
pub type Status =
  | waiting
  | passed(check: Int)
  | held(failure: Int)  // Nobody has claimed it yet.
  | claimed(Sorting)    // It's still held, and has the counts so far.
  | sorted(Sorting)
  | struck_out(Remark)

pub fn Status.is_held(self) -> Bool { self is :held(_) | :claimed(_) }
pub fn Status.is_released(self) -> Bool { self is :passed(_) | :sorted(_) }

// The check that released the tray or held it.
pub table Status.check_number(self) -> Int? {
  :passed(number) or :held(number)      => number
  :claimed(sorting) or :sorted(sorting) => sorting.failure
  :waiting or :struck_out(_)            => none
}

// A tray's time in the shop, which begins when it's logged or booked in, and ends with a release.
pub data Stay { status: Status, parts: Contents }
  where status is not :sorted(sorting) or sorting.counts.good + sorting.counts.rejected == parts

// The parts that left at its end, which is none of them until the tray is released.
pub fn Stay.parts_released(self) -> Int {
  match @status {
    :passed(_) => @parts
    :sorted(sorting) => sorting.counts.good
    else => 0
  }
}

// A tray came back, having left as `ended` says. Its machine had had `checks_before` checks by
// then, and the tray `recounts_before` corrections.
pub data Booking { ended: Stay, made: Stamp, checks_before: Int, recounts_before: Int }
  where ended.status.is_released()

// A booking that was taken back, and the stay that it began, as that stood by then. The tray's
// machine had had `checks_before` checks, and `bookings_kept` of its bookings were left standing.
pub data Cancellation {
  booking: Booking,
  stay: Stay,
  remark: Remark,
  checks_before: Int,
  bookings_kept: Int,
}

// It ends the warning that a tray's cancellations had given it, when it had had this many.
pub data TraySignOff { remark: Remark, cancellations_before: Size }

// `parts` and `status` are those of its latest stay, and `bookings` has the earlier ones, oldest
// first. A cancelled booking moves to `cancellations`, which leaves the tray as it was released.
// No tray can be saved as sorted unless every part in it is accounted for, and one that has come
// back can only be held or sorted. `struck_from` is the failure that was holding it when it was
// struck out, unless an earlier build did that.
pub data Tray {
  part: PartName,
  parts: Contents,
  logged: Stamp,
  status: Status,
  recounts: List<Recount> = [],
  struck_from: Int? = none,
  bookings: List<Booking> = [],
  cancellations: List<Cancellation> = [],
  sign_offs: List<TraySignOff> = [],
}
  where (status is not :sorted(sorting) or sorting.counts.good + sorting.counts.rejected == parts)
    and (bookings.is_empty() or status is :held(_) | :claimed(_) | :sorted(_))
    and (sign_offs.last()?.cancellations_before else 0) <= cancellations.size

pub fn Tray.latest_stay(self) -> Stay { Stay { status: @status, parts: @parts } }

// The stay that followed this many bookings.
pub fn Tray.stay(self, bookings: Size) -> Stay {
  if bookings < @bookings.size { @bookings[bookings].ended } else { @latest_stay() }
}

pub fn Tray.parts_released(self) -> Int { @latest_stay().parts_released() }

// What its own checks made of it, which no booking changes.
pub fn Tray.first_status(self) -> read Status {
  if @bookings.is_empty() { @status } else { @bookings[0].ended.status }
}

// Each sorting that has released it, oldest first.
pub fn Tray.sortings(self) -> List<Sorting> {
  claim every it: Sorting {
    result.has(it)
      == (@status == :sorted(it) or @bookings.any(booking => booking.ended.status == :sorted(it)))
  }

  (@bookings.map(booking => booking.ended.status) + [@status]).filter_map(
    status => if status is :sorted(sorting) { some(sorting) } else { none }
  )
}

// This never goes down, so it tells one booking from the next.
pub fn Tray.times_booked(self) -> Int { Int(@bookings.size) + @cancellations.size }

// The bookings that were cancelled since its latest sign-off, while it had this many others. A
// later one that stands answers for the faults that were found during them, since its sorter is
// told too.
pub fn Tray.unanswered(self, bookings: Int) -> List<Cancellation> {
  signed_off = @sign_offs.last()?.cancellations_before else 0
  @cancellations[signed_off..].filter(it => it.bookings_kept == bookings)
}

// Whether it had been booked in by the time of this check. A first booking that was cancelled still
// counts for the checks that were recorded while it stood, or their lists would change.
pub fn Tray.came_back_before(self, check: Int) -> Bool {
  (@bookings.size > 0 and @bookings[0].checks_before < check)
    or @cancellations.any(
      it => it.bookings_kept == 0 and it.booking.checks_before < check <= it.checks_before
    )
}

// A machine's id, and a check's number on that machine.
pub type CheckKey = (Text, Int)

pub type Verdict = passed | failed

// `was_released` marks a failure that came too late to hold the tray that it's about. `recalled`
// has the sorted trays that a failure called back, since they hadn't been sorted for its fault. If
// its own tray was back and held, it has the rest of its list too, so that a check's row always
// shows whether it has one.
pub data Check {
  tray: Int,
  verdict: Verdict,
  note: Note,
  made: Stamp,
  was_released: Bool = false,
  recalled: List<Int> = [],
}

pub fn Check.lists_trays(self) -> Bool { @was_released or not @recalled.is_empty() }
