# Notes

## Open questions for the owner

None.

## Rules that always hold

Who may see and do what:

- Only people whom a supervisor has invited can sign in. A visitor sees nothing.
- Everyone who is signed in sees every machine, tray and check, and who did what. Only supervisors
  see email addresses.
- An **operator** logs trays, books in those that are out, sorts held trays and records that a machine
  has been fixed. They can correct or strike out a tray that they logged, while it's waiting.
- An **inspector** can also record checks, change a machine's setup, correct or strike out anyone's
  unreleased tray, hand back a tray that someone else has claimed, cancel a booking, and sign off a list
  or a tray to fetch back.
- A **supervisor** can also add and retire machines, and manage people.
- Nobody acts in someone else's name. Anyone may change their own.

Trays and checks:

- A machine's trays are numbered 1, 2, 3 and so on. No tray is deleted, and no number is used twice.
- Its checks are numbered in the same way, in the order that they're recorded.
- A pass releases the machine's waiting trays up to the measured one, and no others. It never
  releases a held tray.
- A failure holds every unreleased tray from that machine, including those filled after the measured
  one. It touches no other machine's trays.
- A failure stops its machine. Trays can still be logged, but each one that's logged before the fix is
  recorded is held. A fix is only for the failure that has the machine stopped.
- If a stopped machine fails again, one fix ends all of those failures. Until then its card, its screen
  and the fix's dialog warn of each.
- A held tray has one sorter at a time. Nobody can take it from them, or enter their counts.
- A held tray is released only when its good and rejected counts add up to its contents.
- Nor is it released unless its sorter has been shown every fault that it may have. One that's found
  while they're sorting stops the release, until they've seen it.
- A fault that's new to a claimed tray leaves it with no saved good count.
- An inspector who isn't sorting a held tray may correct its contents, with a reason. A sorter can't
  change the contents of the tray that they're sorting.
- Whoever corrects a held tray's contents can never claim it after that, even once it has left and
  come back, and is told why. A correction while it was waiting is no bar, and nor is one that was saved
  before this rule came in. Its earlier sorter may sort it again, or correct it.
- A failure on a released tray is still recorded, and holds all that's unreleased. But a released tray
  is only held again by being booked in, and only while it's out.
- The record of a release never changes, and nor does a struck-out tray, a check, a fix, a sign-off or
  a cancellation. Nor does a booking, which is kept even when it's cancelled.
- A machine's part can't be changed while it has trays waiting, so a pass on one part never releases
  another.
- A tray that a failure has listed to be fetched back is never again a machine's last good tray, nor
  a later report's.
- A sorted tray is listed whenever a fault that it wasn't sorted for is found in its part, with no good
  tray between.
- Every screen names the same trays to fetch back for a failure.
- A list stays on the floor and on its machine's screen until an inspector or a supervisor signs it
  off, even after the fix, and for a retired machine.
- Signing off changes no tray, list or last good tray, and ends no stop.

Trays that come back:

- A report's listed parts plus the extra always equal those out, missing, still to sort, good and
  rejected.
- A booked-in tray is released only by its one sorter, who has been shown every fault that listed it,
  with counts that equal its contents. It can't be struck out. Cancelling its booking is no new
  release, but puts back the one before.
- Booking in and sorting again change no record of an earlier release, no failure's list and no last
  good tray. They neither stop nor restart a machine.
- No failure lists a tray while it's back and held.
- Only an inspector or a supervisor cancels a booking, in their own name, and never one whose tray has a
  sorter or has been released since.
- Cancelling changes no other tray, no record of a release, no failure's list and no last good tray. It
  neither stops nor restarts a machine.
- A tray whose machine failed during its cancelled booking is asked for until it's booked in again, or is
  itself signed off.

## Other rules

- A machine's unchecked work is its waiting trays. Held trays are counted apart.
- A check is due once as many trays are waiting as the machine's setup allows. It's due on the first
  tray if the machine is new, has been fixed or has changed its part, even if it has changed straight
  back.
- Only a waiting tray can pass. Any tray can fail unless it's struck out, and a failure has to say
  what's wrong. For a struck-out tray, the dialog and the refusal ask for the number of the tray that
  the part really came from. Such a failure that an earlier build saved stays, and lists nothing.
- A pass no longer stands once a failure has listed its measured tray to be fetched back. Neither a
  fix nor sorting that tray restores it. It stays in the history.
- A machine's last good tray is the highest whose own pass still stands. A report's is the highest
  below the failed one whose pass stood when that failure was recorded. If there's none, the screens
  say that there's no good tray, and mark none.
- A failure on a tray that a pass once released, wherever that tray is now, lists every tray above its
  last good one that a pass had released by then, unless that has been booked in. A failure on a sorted
  tray lists that tray.
- Any failure also lists each sorted tray of the failed tray's part that has no good tray between it
  and the failed one, above or below, unless its sorter was told to look for that fault. A good tray
  is one whose own pass still stands after this failure, whatever its part. Here parts are compared as
  names are, so "pin" is the same part as "Pin".
- A tray that has been booked in and released again is a sorted tray. It counts as sorted for the faults
  of all its sortings.
- A tray that an earlier build released counts as sorted for the faults that were unfixed when it was
  held. A failure that an earlier build saved lists no other sorted tray than its own.
- The check's dialog names the sorted trays that a failure may call back, and offers each fault that
  any of them was sorted for. It also warns if the tray is back and held, but a pass once released it.
- Later checks change neither a report's last good tray nor its list.
- A tray is out from when a failure lists it until it's booked in. Its parts are those that left: its
  latest good count, or its contents if it was never sorted. One with no good parts stays listed, but is
  never out.
- An out tray is marked "To fetch back", or "Signed off" once all the lists that have named it since its
  last release are, and it has no warning of its own. A list that an earlier booking answered makes no
  difference to that.
- A failure's warning asks for those of its list's trays that are out and haven't been booked in since.
  If there are none, it says that the list needs signing off. A listed tray's own screen has the warning
  of each failure that lists it, with a link to the report, and keeps it after the fix.
- The floor totals the parts that the unsigned lists and the trays' own warnings ask for, and counts each
  tray once.
- Out trays are booked in from their own screens, or several at once from a report, after confirming.
  That works before or after the fix or the sign-off, and on a retired machine. If any of them isn't
  out, or has come back and left again since it was shown, none is booked.
- One booking answers every list that has named the tray since its last release. The tray is then held,
  with the parts that left as its contents, as if the earliest of those failures had held it.
- A booking is cancelled from its tray's screen, one at a time and with a reason, while the tray is back
  and held. A claimed tray has to be handed back first. That works on a retired machine too, and it's
  how a tray that comes back empty is dealt with. A cancellation meant for an earlier booking is refused.
- The tray is then out again on each list that the booking answered, with the parts that left, and any
  sign-off stands. From then on, the other rules here treat that booking as never made, so later
  failures list the tray as usual, and any screen that shows it as out can book it in.
- If its machine had any failure while that booking stood, even of another part or a repeated fault, the
  tray gets a warning of its own, whichever lists are signed off. That names each of those faults once,
  on the floor, its machine's screen and its own, and goes for cancellations that an earlier build saved.
  It joins no list, and changes no report's totals. The dialog for cancelling names the same faults.
- Booking the tray in ends its warning, and cancelling that booking brings it back.
- A tray with a warning of its own is signed off from its screen, with a note, which its story then has
  with the signer and time. That's refused if it has been booked in since it was shown. It ends just that
  warning, so a list that isn't signed off still asks for the tray, and it can still be booked in. A
  failure during a later cancelled booking gives it a new warning, which needs its own sign-off.
- Corrections made under a cancelled booking count as neither missing nor extra, but whoever made them
  still can't claim the tray. Its screen keeps the booking and those corrections, and then the
  cancellation with its reason, signer and time.
- A report heads the totals of the trays that its failure held "Held parts", and the others "Listed
  parts".
- Above its totals, a report names the trays that were already held when its failure was recorded,
  booked-in ones included, and says how many of their parts are still to sort. They stay named once
  they're sorted, but not if they're struck out or that booking is cancelled, and they're in none of its
  totals. It links to the report of the failure that held each, or of each list that its booking
  answered. If an earlier build didn't note which checks came before a release, the clock says whether
  the tray was still held.
- A report has a row for each listed tray, with what came of the booking that answered its list. What
  corrections have taken off that tray's contents, all told, is missing, and what they've added is extra.
  A tray that was signed off and never booked in still counts as out there.
- The rows of the trays that a failure held keep the contents, counts and badge of that sorting, even
  if the tray has been listed since.
- A machine's history shows and filters by each tray's present state, and adds up its rejects from all
  its sortings.
- A list is signed off on its report, whole and once, with a note of what became of the trays. An empty
  one can't be. The report and its trays' screens then name the trays with the note, signer and time.
- A sign-off is for one failure's list. Another failure can list the same trays, and needs its own.
- A tray has 1 to 1,000,000 parts. The app gives it the machine's next number.
- A machine takes no more trays while 2,000 are waiting, and a waiting tray takes at most 10
  corrections. That keeps a failure small enough to save.
- A sorter is told of every fault that was unfixed when their tray was held, or has been found since.
- Two faults are the same when their words are, compared as names are. A sorter is shown the first
  wording, and a repeat doesn't stop their release.
- A sorter can save counts that don't add up yet. Handing a tray back drops them, since whoever
  releases a tray answers for all of it.
- A fault is new to a claimed tray if it isn't among those that its sorter is told of, even if an earlier
  sorting covered it. The rejects and the sorter stay, and the card says that another fault has been
  found until they next save or release. Counts that an earlier build saved stay until the next new fault.
- A save is stopped, as a release is, if its card hasn't shown every fault. One that reaches an open card
  stops the next save or release once. It clears the Good field there if a good count had been saved, and
  if the card had unsaved typing, the next save also asks whether to keep the count that's typed now.
- A tray that was logged by mistake is struck out, with a reason. It keeps its number, and counts for
  nothing. One that's being sorted has to be handed back first.
- A tray that a failure measured can't be struck out. Any other held tray that's struck out stays on the
  report of the failure that held it, with the reason, signer and time, and counts in none of its
  totals. Those that an earlier build struck out stay off.
- No machine can be given another's name, and nobody can take or be invited under another person's.
  Capitals, extra spaces and characters that can't be seen don't make a name different, and I, İ, ı and i
  are one letter. Names that an earlier build saved stay, even if they're now the same. If "Supervisor"
  is taken, one whom ADMIN_EMAIL adds is "Supervisor 2", and so on.
- If a person's or a machine's name has a thin space or a blank filler, which may look like a space or
  like nothing, no spacing tells it from another. A new name is refused if it has a character that sets
  the direction of text. Hebrew and Arabic letters are fine.
- A search of a machine's trays can have up to 200 characters. A tray's number finds just that tray,
  and anything else is looked for in the part and the operator's name.
- A machine can't be retired while it has trays waiting. A retired machine takes no trays, but its
  held trays can still be sorted, and it can be brought back. It has a card on the floor only while
  it has a list that isn't signed off or a tray with its own warning, but its held trays always count in
  the floor's total.
