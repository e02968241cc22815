# Reviews

## 2027-01-09, at 754bb65

I found no wrong count, list or last good tray, and no lost data. There are three lesser bugs, and
some gaps for the owner to decide. "The recall" is: log 1–4, pass 2, fail 4 "Burr", release 3 and 4 at
90/10 each, fix, log 5–8, pass 6, fail 5 "Bore". That lists 3–6, and holds 7–8.

### What I tried

- 400 random shifts on the built server, with 963 cancellations, against a model written for this
  review. The floor, jobs, reports, history and each tray's events all agreed with it. The floor and
  the jobs were the same after a kill.
- Booking and cancelling from stale screens, with lost replies and late requests. Counts across a
  reload, a hand-back, a correction and a new fault. Odd numbers, names, reasons and addresses.
- A visitor, a demoted and a disabled inspector, and inviting or withdrawing someone who has joined.
- 30,000 trays listed and booked in at once. The server answered each call within a second. In Chromium
  the report took 24 s to open, and 1.3 s with 2,000 trays. A booking too large to save was refused
  whole.
- Starting this build on data that 496e961 saved, and cancelling one of its bookings.

### Bugs, worst first

**1. An operator can sign as the inspector, by using characters that can't be seen.**

- Input: with an inspector called "ida", an operator changes their name to "ida" followed by U+2800 (a
  blank braille cell). Another changes theirs to U+202E, "adi", U+202C, which is drawn as "ida".
- Right answer: both are refused, as "ida" followed by U+200B is. NOTES.md says that characters which
  can't be seen don't make a name different, and the only exception in README.md is letters of another
  alphabet.
- What it did: both were accepted. In Chromium, a tray's screen then gave the inspector's name for the
  logging, sorting and booking that the operators had done. The second name looked exactly like hers,
  and the first only had a wider gap after it.

**2. A fault, a reason or a name can be blank on the screen.**

- Input: record a failure whose fault is just U+200E (a direction mark). Cancel a booking with that as
  its reason. Change a name to just U+00AD (a soft hyphen).
- Right answer: each is refused, as a space is. A failure has to say what's wrong, a cancellation needs
  a reason, and the screens say who did what.
- What it did: all three were accepted. The tray's screen read "Booking cancelled:" and nothing more.

**3. A new release can take minutes to start after a very large booking.** It takes a far larger recall
than most shops will have, though README.md allows it.

- Input: on 496e961, log 30,000 trays and pass each as it's logged. Fail tray 1, and book them all in.
  Start this build on that data.
- Right answer: it serves within seconds, as it does without the booking (0.5 s).
- What it did: nobody could sign in for 138 s. With a pass on every fifth tray it took 5 s. Later
  restarts took 0.2 s.

### For the owner to decide

1. **A tray with a known crack can end up with nobody asking for it.** This is the open question in
   NOTES.md. Log 1–2, pass 1, pass 2, fail 2 "Bore", fix, book in 2 by mistake, sign the list off, fail
   2 "Crack", fix, and cancel the booking. The floor has no warning and nothing to fetch back. Without
   the mistaken booking, "Crack" would list tray 2.

   A sorted tray escapes too: the recall, book in 3, fix, sign off, fail 7 "Crack", cancel 3's booking.
   The floor asks for 4 and not 3, though both were only sorted for "Burr". That's the harm which your
   rule on sorted trays is there to stop. The only notice is in the dialog for cancelling, and a failure
   that lands while the cancellation is on its way gets none. Should the floor ask for such a tray?
2. **A sign-off that crosses a cancellation is accepted without a word.** In the first case above, stop
   after booking in 2. An inspector's dialog says "None of its trays is out". She signs "All back", and
   someone cancels the booking before that arrives. Tray 2 is out, the floor doesn't ask for it, and the
   sign-off is final. Should she be stopped, since she signed for something else?
3. **A new fault misses trays that lost their pass and never came back.** Log 1–4, pass 4, fail 2
   "Bore", fix, sign off, log 5, fail 5 "Crack". The machine has no good tray, and nothing is listed. Had
   1–4 come back and been sorted for "Bore", "Crack" would list them all. That matters if the sign-off
   was "Customer is checking the bores". Should they be listed again?
4. **A hidden tick comes back.** Ann ticks tray 3 on a report. Someone else books it in, and her tick
   goes. When that booking is cancelled, the tray is ticked again on her screen, ready for the same
   mistake. The confirmation does name it. Should it come back unticked?
5. **A held tray that's struck out no longer says that it was held.** Log 1–3, fail 3 and strike out 2.
   Its screen has only the logging and the striking out. The report keeps it. Should its screen too?
6. **Two limits that you've accepted still apply.** A different fault that's given the same words as an
   earlier one calls no sorted tray back, and "Ida" with a Cyrillic "а" is accepted beside "Ida".
