# Notes

## Open questions for the owner

1. **Should a correction from before this release bar its author too?** The ticket says "from now on",
   and the old rows don't say whether a tray was held when it was corrected. So whoever corrected a
   tray that's still held at the upgrade can claim it. The alternative is to go by the times.

## Rules that always hold

Who may see and do what:

- Only people whom a supervisor has invited can sign in. A visitor sees nothing.
- Everyone who is signed in sees every machine, tray and check, and who did what. Only supervisors
  see email addresses.
- An **operator** logs trays, sorts held trays and records that a machine has been fixed. They can
  correct or strike out a tray that they logged, while it's waiting.
- An **inspector** can also record checks, change a machine's setup, correct or strike out anyone's
  unreleased tray, hand back a tray that someone else has claimed, and sign off a list to fetch back.
- A **supervisor** can also add and retire machines, and manage people.
- Nobody acts in someone else's name. Anyone may change their own.

Trays and checks:

- A machine's trays are numbered 1, 2, 3 and so on. No tray is deleted, and no number is used twice.
- Its checks are numbered in the same way, in the order that they're recorded.
- A pass releases the machine's waiting trays up to the measured one, and no others. It never
  releases a held tray.
- A failure holds every unreleased tray from that machine, including those filled after the measured
  one. It touches no other machine's trays.
- A failure stops its machine. Trays can still be logged, but each one that's logged before the fix is
  recorded is held. A fix is only for the failure that has the machine stopped.
- If a stopped machine fails again, one fix ends all of those failures. Until then its card, its screen
  and the fix's dialog warn of each.
- A held tray has one sorter at a time. Nobody can take it from them, or enter their counts.
- A held tray is released only when its good and rejected counts add up to its contents.
- Nor is it released unless its sorter has been shown every fault that it may have. One that's found
  while they're sorting stops the release, until they've seen it.
- An inspector who isn't sorting a held tray may correct its contents, with a reason. A sorter can't
  change the contents of the tray that they're sorting.
- Nobody both corrects a held tray's contents and releases it. Whoever corrects it can never claim it,
  and is told why. A correction while it was waiting, or one that an earlier build saved, is no bar.
- A release is final. A failure on a released tray is still recorded, and holds all that's unreleased,
  but released trays can only be fetched back by hand.
- A tray that's released or struck out never changes again, and nor does a check, a fix or a sign-off.
- A machine's part can't be changed while it has trays waiting, so a pass on one part never releases
  another.
- A tray that a failure has listed to be fetched back is never again a machine's last good tray, nor
  a later report's.
- A sorted tray is listed whenever a fault that it wasn't sorted for is found in its part, with no good
  tray between.
- Every screen names the same trays to fetch back for a failure.
- A list stays on the floor and on its machine's screen until an inspector or a supervisor signs it
  off, even after the fix, and for a retired machine.
- Signing off changes no tray, list or last good tray, and ends no stop.

## Other rules

- A machine's unchecked work is its waiting trays. Held trays are counted apart.
- A check is due once as many trays are waiting as the machine's setup allows. It's due on the first
  tray if the machine is new, has been fixed or has changed its part, even if it has changed straight
  back.
- Only a waiting tray can pass. Any tray can fail unless it's struck out, and a failure has to say
  what's wrong. For a struck-out tray, the dialog and the refusal ask for the number of the tray that
  the part really came from. Such a failure that an earlier build saved stays, and lists nothing.
- A pass no longer stands once a failure has listed its measured tray to be fetched back. A fix
  doesn't restore it. It stays in the history.
- A machine's last good tray is the highest whose own pass still stands. A report's is the highest
  below the failed one whose pass stood when that failure was recorded. If there's none, the screens
  say that there's no good tray, and mark none.
- A failure on a tray that a pass released lists, to be fetched back, every tray above its last good
  one that a pass had released by then. A failure on a sorted tray lists that tray.
- Any failure also lists each sorted tray of the failed tray's part that has no good tray between it
  and the failed one, above or below, unless its sorter was told to look for that fault. A good tray
  is one whose own pass still stands after this failure, whatever its part. Here parts are compared as
  names are, so "pin" is the same part as "Pin".
- A tray that an earlier build released counts as sorted for the faults that were unfixed when it was
  held. A failure that an earlier build saved lists no other sorted tray than its own.
- The check's dialog names the sorted trays that a failure may call back, and offers each fault that
  any of them was sorted for.
- Later checks change neither a report's last good tray nor its list.
- A failure's warning names its whole list. A listed tray's own screen has the warning of each failure
  that lists it, with a link to the report, and keeps it after the fix.
- A list is signed off on its report, whole and once, with a note of what became of the trays. An empty
  one can't be. The report and its trays' screens then name the trays with the note, signer and time.
- A sign-off is for one failure's list. Another failure can list the same trays, and needs its own.
- A tray has 1 to 1,000,000 parts. The app gives it the machine's next number.
- A machine takes no more trays while 2,000 are waiting, and a waiting tray takes at most 10
  corrections. That keeps a failure small enough to save.
- A sorter is told of every fault that was unfixed when their tray was held, or has been found since.
- Two faults are the same when their words are, compared as names are. A sorter is shown the first
  wording, and a repeat doesn't stop their release.
- A sorter can save counts that don't add up yet. Handing a tray back drops them, since whoever
  releases a tray answers for all of it.
- A tray that was logged by mistake is struck out, with a reason. It keeps its number, and counts for
  nothing. One that's being sorted has to be handed back first.
- A tray that a failure measured can't be struck out. Any other held tray that's struck out stays on the
  report of the failure that held it, with the reason, signer and time, and counts in none of its
  totals. Those that an earlier build struck out stay off.
- No machine can be given another's name, and nobody can take or be invited under another person's.
  Capitals, extra spaces and characters that can't be seen don't make a name different. If
  "Supervisor" is taken, one whom ADMIN_EMAIL adds is "Supervisor 2", and so on.
- A search of a machine's trays can have up to 200 characters. A tray's number finds just that tray,
  and anything else is looked for in the part and the operator's name.
- A machine can't be retired while it has trays waiting. A retired machine takes no trays, but its
  held trays can still be sorted, and it can be brought back. It has a card on the floor only while
  it has a list that isn't signed off.
