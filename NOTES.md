# Notes

README.md explains the words that are used here, and has the app's limits.

## Open questions for the owner

None.

## Rules that always hold

Who may see and do what:

- Only people whom a supervisor has invited can sign in, and a visitor sees nothing. Everyone who is
  signed in sees every machine, tray and check, and who did what. Only supervisors see email addresses.
- An **operator** logs trays, books in those that are out, sorts held trays and records fixes. They can
  correct or strike out a tray that they logged, while it's waiting. An **inspector** can also record
  checks, change a setup, correct or strike out anyone's unreleased tray, hand back someone else's claim,
  cancel a booking and sign off a list or a tray. A **supervisor** can also add and retire machines, and
  manage people.
- Nobody acts in someone else's name. Anyone may change their own.

Trays and checks:

- A machine's trays are numbered 1, 2, 3 and so on, and so are its checks, as they're recorded. No tray
  is deleted, and no number is used twice.
- A pass releases the machine's waiting trays up to the measured one, and never a held tray or any other.
  A machine's part can't be changed while it has trays waiting, so a pass never releases another part.
- A failure holds every unreleased tray from its machine, and no other machine's, even if the measured
  tray has been released.
- A failure stops its machine, and each tray that's logged before the fix is held. A fix is only for the
  failure that has the machine stopped, but it ends all of those since the last fix. Until then the
  machine's card, its screen and the fix's dialog warn of each.
- The record of a release never changes. Nor does a struck-out tray, a check, a fix, a sign-off, a
  cancellation or a booking, which is kept even when it's cancelled.

Sorting:

- A held tray has one sorter at a time, and nobody can take it from them or enter their counts. Only they
  release it, once its good and rejected counts add up to its contents and they've been shown every fault
  that it may have. For a booked-in tray, that includes every fault that listed it.
- A fault that's new to a claimed tray leaves it with no saved good count.
- An inspector may correct a held tray's contents, with a reason, unless they're sorting it. They can
  never claim it after that, even once it has come back or its booking is cancelled, and are told why. A
  correction while it was waiting is no bar, and its earlier sorter may sort it again or correct it.

Fetching trays back:

- A sorted tray is listed whenever a fault that it wasn't sorted for is found in its part, with no good
  tray between. No failure lists a tray while it's back and held.
- A listed tray is never again a machine's last good tray, nor a later report's.
- Every screen names the same trays to fetch back for a failure. A report's listed parts plus the extra
  always equal those out, missing, still to sort, good and rejected.
- A list stays on the floor and on its machine's screen until it's signed off, even after the fix and for
  a retired machine. A tray's own warning stays until it's booked in again, or is itself signed off.
- A released tray is only held again by being booked in, and only while it's out. It can't then be struck
  out. Its booking is never cancelled while it has a sorter, or once it has been released again.
  Cancelling is no new release, but puts back the one before.
- Booking in, cancelling, sorting again and signing off change no other tray, no list and no last good
  tray, and neither stop nor restart a machine.

## Other rules

Machines and trays:

- A machine's unchecked work is its waiting trays. A check is due once as many are waiting as its setup
  allows, or on the first tray if the machine is new, has been fixed or has changed its part, even
  straight back.
- A machine can't be retired while it has trays waiting, and can be brought back. A retired machine takes
  no trays, but its trays can still be sorted, booked in and have their bookings cancelled. It has a card
  on the floor only while it has something to sign off, but its held trays always count in the total.
- A tray has 1 to 1,000,000 parts. A machine takes no more trays while 2,000 are waiting, and a waiting
  tray takes at most 10 corrections, which keeps a failure small enough to save.
- A tray that was logged by mistake is struck out, with a reason. It keeps its number, and counts for
  nothing. One that's being sorted has to be handed back first, and one that a failure measured can't be
  struck out.
- A machine's history shows and filters by each tray's present state, and adds up its rejects from all its
  sortings. A search has up to 200 characters. A tray's number finds just that tray, and anything else is
  looked for in the part and the operator's name.
- No machine can be given another's name, and nobody can take or be invited under another person's. Names
  are compared as faults are, but if one has a thin space or a blank filler, no spacing tells it from
  another. A new name can't have a character that sets the direction of text, though Hebrew and Arabic
  letters are fine. If "Supervisor" is taken, one whom ADMIN_EMAIL adds is "Supervisor 2", and so on.

Checks and lists:

- Only a waiting tray can pass. Any tray can fail unless it's struck out, when the dialog and the refusal
  ask which tray the part really came from. A failure has to say what's wrong.
- A machine's last good tray is its highest good tray, and a report's is the highest below the failed one
  that was good then. If there's none, the screens say so and mark none. A pass that no longer stands
  stays in the history. Later checks change neither a report's last good tray nor its list.
- A failure on a tray that a pass once released, wherever that tray is now, lists every tray above its
  last good one that a pass had released by then, unless that has been booked in. A failure on a sorted
  tray lists that tray.
- Any failure also lists each sorted tray of the failed tray's part, above or below it, unless that was
  sorted for this fault or a tray of any part between them is still good after this failure. A booked-in
  tray that's released again is a sorted tray, and counts as sorted for the faults of all its sortings.
- The check's dialog names the sorted trays that a failure may call back, and offers each fault that any
  of them was sorted for. It also warns if the tray is back and held, but a pass once released it.

Sorting:

- A sorter is told of every fault that was unfixed when their tray was held, or has been found since, in
  its first wording. A repeat doesn't stop them.
- A sorter can save counts that don't add up yet, but not more than the tray has. Handing a tray back
  drops them, since whoever releases a tray answers for all of it.
- A fault is new to a claimed tray if its sorter hasn't been told of it, even if an earlier sorting covered
  it. The rejects and the sorter stay, and the card says that another fault has been found until they next
  save or release.
- A save or a release is stopped if its card hasn't shown every fault, and once if a fault has reached the
  open card. That clears the Good field if a good count had been saved. If the card had unsaved typing,
  the next save also asks whether to keep it.

Fetching trays back:

- An out tray's parts are those that left: its latest good count, or its contents if it was never sorted.
  It's marked "To fetch back", or "Signed off" once all the lists that have named it since its last
  release are, and it has no warning of its own.
- A failure's warning asks for those of its trays that are out and haven't been booked in since, or else
  says that the list needs signing off. A listed tray's screen keeps the warning of each failure that
  lists it, with a link to the report. The floor totals the parts that the unsigned lists and the trays'
  own warnings ask for, and counts each tray once.
- Out trays are booked in from their own screens, or several at once from a report, after confirming, and
  whether or not there has been a fix or a sign-off. If any isn't out, or has come back and left again
  since it was shown, none is booked. One booking answers every list that has named the tray since its
  last release, and holds it as the earliest of them would have, with the parts that left as its contents.
- A booking is cancelled from its tray's screen, with a reason, as when the tray comes back empty. A
  cancellation meant for an earlier booking is refused. The tray is out again on each list that the
  booking answered, with the parts that left, and any sign-off stands. The other rules then treat that
  booking and its corrections as never made, though the tray's screen keeps them, and then has the
  cancellation with its reason, signer and time.
- Any failure during a cancelled booking gives the tray its own warning, even one of another part or a
  repeated fault, whichever lists are signed off. The floor, the machine's screen, the tray's and the
  dialog for cancelling name each of those faults once. The warning joins no list and changes no report's
  totals. If a booking has ended it, cancelling that booking brings it back.
- A list is signed off on its report, whole and once, unless it's empty. A tray's own warning is signed off
  on its screen, unless the tray has been booked in since it was shown. Either takes a note of what became
  of the trays, which their screens and a list's report then show with the signer and time. It ends just
  that list or warning, so any other needs its own sign-off, even a later one for the same tray.

Reports:

- "Held parts" totals the trays that the failure held. Their rows keep the contents, counts and badge of
  that sorting, even if they've been listed since. One that's struck out stays, with the reason, signer
  and time, and counts in no total.
- "Listed parts" totals the trays that it listed. Each has a row, with what came of the booking that
  answered this list. What corrections have taken off its contents, all told, is missing, and what they've
  added is extra. One that was signed off and never booked in still counts as out.
- Above those totals, and in neither, are the trays that were already held when it was recorded, booked-in
  ones included, with how many of their parts are still to sort. They stay named once they're sorted, but
  not if they're struck out or that booking is cancelled. There's a link to the report of the failure that
  held each, or of each list that its booking answered.

Rows that an earlier build saved:

- If a release didn't note which checks came before it, its tray counts as sorted for the faults that were
  unfixed when it was held, and the clock says whether a later failure found it still held. If a correction
  didn't note that its tray was held, it bars no claim. If a strike didn't note which failure held its
  tray, that's on no report.
