# Reviews

## 2027-01-09, at 754bb65

I found no wrong count, list or last good tray, and no lost data. There are three lesser bugs, and
some gaps for the owner to decide. "The recall" is: log 1–4, pass 2, fail 4 "Burr", release 3 and 4 at
90/10 each, fix, log 5–8, pass 6, fail 5 "Bore". That lists 3–6, and holds 7–8.

### What I tried

- 400 random shifts on the built server, with 963 cancellations, against a model written for this
  review. The floor, jobs, reports, history and each tray's events all agreed with it. The floor and
  the jobs were the same after a kill.
- Booking and cancelling from stale screens, with lost replies and late requests. Counts across a
  reload, a hand-back, a correction and a new fault. Odd numbers, names, reasons and addresses.
- A visitor, a demoted and a disabled inspector, and inviting or withdrawing someone who has joined.
- 30,000 trays listed and booked in at once. The server answered each call within a second. In Chromium
  the report took 24 s to open, and 1.3 s with 2,000 trays. A booking too large to save was refused
  whole.
- Starting this build on data that 496e961 saved, and cancelling one of its bookings.

### Bugs, worst first

**1. An operator can sign as the inspector, by using characters that can't be seen.**

- Input: with an inspector called "ida", an operator changes their name to "ida" followed by U+2800 (a
  blank braille cell). Another changes theirs to U+202E, "adi", U+202C, which is drawn as "ida".
- Right answer: both are refused, as "ida" followed by U+200B is. NOTES.md says that characters which
  can't be seen don't make a name different, and the only exception in README.md is letters of another
  alphabet.
- What it did: both were accepted. In Chromium, a tray's screen then gave the inspector's name for the
  logging, sorting and booking that the operators had done. The second name looked exactly like hers,
  and the first only had a wider gap after it.

**2. A fault, a reason or a name can be blank on the screen.**

- Input: record a failure whose fault is just U+200E (a direction mark). Cancel a booking with that as
  its reason. Change a name to just U+00AD (a soft hyphen).
- Right answer: each is refused, as a space is. A failure has to say what's wrong, a cancellation needs
  a reason, and the screens say who did what.
- What it did: all three were accepted. The tray's screen read "Booking cancelled:" and nothing more.

**3. A new release can take minutes to start after a very large booking.** It takes a far larger recall
than most shops will have, though README.md allows it.

- Input: on 496e961, log 30,000 trays and pass each as it's logged. Fail tray 1, and book them all in.
  Start this build on that data.
- Right answer: it serves within seconds, as it does without the booking (0.5 s).
- What it did: nobody could sign in for 138 s. With a pass on every fifth tray it took 5 s. Later
  restarts took 0.2 s.

### For the owner to decide

1. **A tray with a known crack can end up with nobody asking for it.** This is the open question in
   NOTES.md. Log 1–2, pass 1, pass 2, fail 2 "Bore", fix, book in 2 by mistake, sign the list off, fail
   2 "Crack", fix, and cancel the booking. The floor has no warning and nothing to fetch back. Without
   the mistaken booking, "Crack" would list tray 2.

   A sorted tray escapes too: the recall, book in 3, fix, sign off, fail 7 "Crack", cancel 3's booking.
   The floor asks for 4 and not 3, though both were only sorted for "Burr". That's the harm which your
   rule on sorted trays is there to stop. The only notice is in the dialog for cancelling, and a failure
   that lands while the cancellation is on its way gets none. Should the floor ask for such a tray?
2. **A sign-off that crosses a cancellation is accepted without a word.** In the first case above, stop
   after booking in 2. An inspector's dialog says "None of its trays is out". She signs "All back", and
   someone cancels the booking before that arrives. Tray 2 is out, the floor doesn't ask for it, and the
   sign-off is final. Should she be stopped, since she signed for something else?
3. **A new fault misses trays that lost their pass and never came back.** Log 1–4, pass 4, fail 2
   "Bore", fix, sign off, log 5, fail 5 "Crack". The machine has no good tray, and nothing is listed. Had
   1–4 come back and been sorted for "Bore", "Crack" would list them all. That matters if the sign-off
   was "Customer is checking the bores". Should they be listed again?
4. **A hidden tick comes back.** Ann ticks tray 3 on a report. Someone else books it in, and her tick
   goes. When that booking is cancelled, the tray is ticked again on her screen, ready for the same
   mistake. The confirmation does name it. Should it come back unticked?
5. **A held tray that's struck out no longer says that it was held.** Log 1–3, fail 3 and strike out 2.
   Its screen has only the logging and the striking out. The report keeps it. Should its screen too?
6. **Two limits that you've accepted still apply.** A different fault that's given the same words as an
   earlier one calls no sorted tray back, and "Ida" with a Cyrillic "а" is accepted beside "Ida".

## 2027-01-09, at b64c326

A second look at the same code, in places that the review above didn't try. Again I found no wrong
count and no lost data. There are two small bugs, and six gaps for the owner, of which the first three
can let a suspect part ship. Trays have 100 parts, and to sort one is to claim, count and release it.

### What I tried

- 400 random machine histories on the built server, against a model written from NOTES.md. They had
  1,462 changes of part and 467 of retirement, along with strikes, corrections and bookings. 300 began
  on earlier releases (bd04d44, 1e07e1e, 94c2473, a68094b, or several in turn), and went on under this
  one. The floor, jobs, reports and history all agreed, and did after a kill.
- A shop with 20 machines and 500,000 trays. Each query that I timed took under 0.2 s, and a new
  release started on it in 1.2 s. Sorting opened in 0.5 s with 2,000 jobs.
- 15 kills while six callers were saving, which lost no tray that had been confirmed. A second server
  on the same folder was refused, also through a link. A data file that was emptied, altered or missing
  stopped the start, and one that was cut short gave a warning.
- Two supervisors demoting each other at once, a disabled invitation, odd addresses, and ADMIN_EMAIL
  set to someone who's already there.
- On the page: outages, lost replies to a log and a failure, a new fault at each step of a release,
  and odd numbers. In Chromium: a double tap, a held Enter key, Back with a dialog open, a change of
  account under an open page, and the history's filter and pages.
- I couldn't try out/backup, since the tool that `stet deploy docker` needs wasn't installed.

### Bugs, worst first

**1. Turkish capitals make a name different, so a sorted tray isn't called back.** It takes a dotted İ
or a dotless ı.

- Input: on a machine that makes "PİM", log 1, fail 1 "Burr", fix and sort 1. Change the part to "Pim",
  log 2, and fail 2 "Crack". Separately, with someone called "Işık", take the name "IŞIK".
- Right answer: "Crack" lists tray 1, as it does with "PIN" and "Pin", and the name is refused. NOTES.md
  says that capitals don't make a name different, and that parts are compared as names are. README.md
  gives no such limit.
- What it did: nothing was listed, and the name was accepted. The faults "ÇİZİK" and "çizik" also counted
  as two, which called a tray back needlessly.

**2. A long part number runs off a phone's screen.** Only the look suffers.

- Input: claim a tray of "KNS_2400_014_TI6AL4V_REV_C_ELOXIERT", and open Sorting 375 pixels wide.
- Right answer: it wraps, since README.md says that the screens fit a phone.
- What it did: the number ran out of its card and off the screen, which scrolled sideways. With the
  longest names and fault, each one word, so did the floor and the machine's, tray's and report's
  screens. Five-digit tray numbers also spill out of the floor's tiles, even at 1,280 pixels.

### For the owner to decide

1. **Counts from before a new fault still count towards the release.** Log 1–3 and fail 3 "Burr". Ann
   claims 1, saves 90/5 and goes to the floor. Fail 3 "Crack". When she opens Sorting again, the card
   has "Look for: Burr; Crack" and "5 parts still to count". She releases it at 95/5 without being
   stopped, though 95 of its parts were only checked for burrs. A later "Crack" in tray 2 doesn't list
   it. The confirmation does name both faults, but "Another fault has been found" only appears if the
   card was open at the time. Should a new fault clear the saved counts, or always stop her once?
2. **A pass that's undone has still shielded trays from an earlier fault.** Log 1–2, fail 2 "Burr", fix,
   and sort both. Log 3–4, pass 3, fail 4 "Crack", fix, sort 4, and fail 3 "Burr". The machine now has
   no good tray, but nothing asks for 1–2, which nobody checked for cracks. Tray 3 comes back, and its
   sorter is only told of "Burr". Without the pass on 3, all three would be sorted for "Crack". Should
   undoing a pass reopen the faults that it had shut out?
3. **Retyping a part differently stops its recalls, with no warning.** As in bug 1, but with "Pin 2x8"
   and then "Pin 2 x 8". The check's dialog is sent no sorted trays, and "Crack" lists none. A part is
   typed afresh at each changeover, and README.md gives this limit only for faults. Should the setup
   offer the machine's earlier parts?
4. **A second failure's report says that there's nothing to sort.** Log 1–4, pass 2, fail 4 "Burr", and
   fail 3 "Crack". The inspector is taken to a report with "Held 0 parts in no trays", "Still to sort 0
   parts" and no row for the failed tray. Trays 3–4 are held for that very fault, but they're only on
   the first report, and this one has no link to it. Should it show them?
5. **One dropped digit can recall a machine's whole history, for good.** Log 1–123, passing every fifth
   tray. An inspector means to fail 123, and types 12. The dialog counts the 300 parts that it will
   hold, but only says that released trays "may have to be fetched back". It then lists 11–120, which
   is 11,000 parts, and undoes 22 passes. Signing off doesn't restore them. Should the dialog give the
   list's size first?
6. **"H7" and "h7" are one fault,** though on a drawing one is a hole and the other a shaft. Log 1–2,
   fail 2 "Ø4 H7 out", sort 1, and fail 2 "Ø4 h7 out". Tray 1 isn't listed, and tray 2's job has only
   the first wording. That follows your rule on capitals. Should sorters at least see both wordings?
