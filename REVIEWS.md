# Reviews

## 2027-01-08, after hand-overs (98badbe)
Each case starts from a new club with the example loaded, and pilots Ann, Bo and Cy. Flights are written (speed, height, distance), and are Ann's and clean unless it says otherwise.

### Bugs, worst first
**1. An old wind reading comes back as fresh after a visit to another screen.** *Since fixed.*
- Input: fly (6, 0.3, 20). At the field, type a wind of 1, and press Chart. Wait 11 minutes, press Field, and then "Get the test card".
- Right answer: the wind is blank, and there are no offers and no card. NOTES.md says that the form blanks a reading ten minutes after it was last typed. A second phone that stayed on the field screen did that.
- What happened: the wind was back at 1 with its offers, under "What you had typed here has been put back." Card 2 was issued in a wind of 1, with no warning that the reading was old. Seen in Chromium with the built server.
- In scenes, a reading that was 3 hours old got a card in the same way. The browser's Back also restores it, with no notice at all. A short visit is enough to start the ten minutes again: type the wind, wait 9 minutes, open the last card's notes and go Back, and 9 minutes later it's still there.

**2. On a phone that missed the end of a flight, the next card's form begins with the wrong pilot.** *Since fixed.*
- Input: Ann flies (6, 0.3, 20), and card 2 is issued to Bo for (6, 0.5, 20). A phone shows card 2 at the field, and is put away (`tab.hide()`). Someone else records card 2 as clean. Show the phone again, type a wind of 1, and press "Get the test card".
- Right answer: the form begins with Bo. NOTES.md says "The form begins with the last card's pilot".
- What happened: it began with Ann, the pilot of the card before last, though Bo's card 2 was shown beside it. Card 3 was issued to Ann. If Bo flies it and nobody notices the name, his flight is held to her experience and added to it, and that can't be corrected.
- That was in a scene. Chromium with the built server also chose Ann in every try where card 2 was recorded while the phone was offline, while its live connection was stalled, or while it was on the chart and then went Back. With a working live connection it chose Bo.

### For the owner to decide
None of these breaks a written rule, but each could hurt someone. All were seen with the built server.
- **A second tap on "Get the test card" can record the new card as clean.** *Since fixed.* Fly (6.5, 0.3, 20) and each faster step up to (8, 0.3, 20), which leaves three offers. On a 390 by 800 phone, Clean then appears just where the left of that button was. A second tap 0.6 s later proved (8, 0.5, 20), which nobody had flown. With a 1 s delay on the network, so did a tap that came 0.2 s after the reply. Only taps within about half a second of the first are dropped. The only way to take it back is to report trouble that never happened.
- **A change can turn an open card into a new step without the card saying so, and trouble on it then sets no cap.** Fly (6.5, 0.3, 20), (6.5, 0.3, 50), (6.5, 0.3, 100) and (6.5, 0.5, 100). Issue (6.5, 0.5, 20), which has nothing new, and change Rudder. That puts 0.5 m back in doubt, but the card stays open and marks nothing. Record it as troubled, fly (6, 0.5, 20), and a card for (6, 1, 20) is issued. Had the card been scrubbed and issued again after the change, it would have marked the height, and that last card would have been refused.
- **A card that a change has left above a cap gives no sign of it.** Fly (6, 0.5, 20), (6, 1, 20), (6, 1, 50), (6, 1, 100), (6, 2, 100) and (6.5, 0.3, 20), and have trouble at (6.5, 0.5, 20). Issue (6, 2, 20), and change Rudder. The card stays open with no warning, though the same flight would now be refused.
- **Changing any part that a troubled flight depended on drops its warning.** Have trouble at (6, 0.5, 20), with the note "Elevator jammed", and change Landing gear. The trouble is withdrawn, and the next card for that flight doesn't quote the note. A change to a starting level's part does that to all trouble.
- **Cutting off one ladder lifts a cap on another.** Fly (6.5, 0.3, 20), have trouble at (6.5, 0.5, 20), and fly (6, 0.5, 20). Then (6, 1, 20) is refused, until the speed ladder is cut back to 6.
- **Removing a step drops its wind limit for the steps above.** With a limit of 1 at 0.5 m, (6, 1, 20) is refused in a wind of 2.5. Remove that step, and it's issued. The editor says what happens to a removed step's parts, but not to its limit.
- **A warning can push Clean and Troubled wholly out of view.** On a 390 by 800 phone, a retry that quotes a 98-character note puts them behind and below the bottom bar, until the crew scroll. That's so with or without "Hand over".

### Also tried, with nothing found
- 60 random seasons, of 13,140 steps in all, through the built server, against a model written afresh from NOTES.md. They had hand-overs, changes, late reports, ladder edits and retirements. The two agreed on each card's status, each hand-over, whether each offer was allowed, and each pilot's count of flights.
- 1,500 cards on three ladders of 16 steps, where each call that was timed took about 10 ms or less.
- A power cut after a hand-over, a full disk during one, and data from the release before the roster.
- A supporter's requests, and demoting or disabling someone whose screen was open.
- A stalled live connection with replies up to 12 s late, asking for a card with no signal, and a card that changes while a note is being typed.
- Two engineers editing one ladder, odd figures in the editor, and odd pilots' names.

## 2027-01-08, a second look at the same code (5c80af3)
Cases start and are written as above. All were seen in Chromium with the built server, and none on a real phone. The two bugs above are still open.

### Bugs, worst first
**1. On a phone that missed a hand-over, Troubled goes on the old card, and the flight that had the trouble counts.** *Since fixed.*
- Input: card 1 is issued to Ann for (6, 0.5, 20). A phone shows it at the field, and loses its signal. Someone else hands it to Bo, and records card 2 as clean. On the first phone, type "Wing dropped" and press Troubled. The signal comes back 3 seconds later.
- Right answer: the press is stopped, and they're told that the card has changed. NOTES.md says that anyone else who was looking at the old card "has their first press of Clean, Troubled or Scrub stopped, in case they missed the change". It also lets trouble be reported on a scrubbed card, but this person was recording the flight that they had just watched.
- What happened: it was saved with no notice, on Ann's card 1, which nobody flew. That card is now Troubled, and no longer reads "Handed over as card 2." The phone showed card 2 as Clean, with "This flight counts", and the roster gives Bo the flight. Without a hand-over, the same two results leave nothing proven, and nobody with the experience. Card 1's trouble does hold back the cards past it.
- If card 2 is still open, it stays open, and that phone's next press of Clean isn't stopped either. It then proves 0.5 m. A stalled live connection did the same, within 5 seconds of the hand-over.
- Nor is the first press of Clean stopped if the phone's session ends while it shows card 1, and they sign in again after the hand-over.

**2. A phone can show an old card with no warning about its wind.**
- Input: issue (6, 0.5, 20), and open the field screen. Let the phone sleep for 2 hours, and wake it. In a scene, that's `tab.hide()`, `move_clock(2h)` and `tab.show()`.
- Right answer: "This card's wind reading is old" shows at once. NOTES.md says that the page warns after 30 minutes, and the ticket's case 4 wants that even on a phone that has only just opened it.
- What happened: there was no warning for nearly 30 seconds, which is time enough to read the card and put the phone away. Seen in a scene, and in Chromium with its clock moved on.
- A phone whose clock is wrong is out for longer. With it an hour slow, a card that was over 31 minutes old had no warning, though it had one with the clock right. With it an hour fast, a new card had the warning.

**3. Saving a ladder as it was can withdraw the open card.**
- Input: issue (6.5, 0.3, 20). In the height ladder's editor, remove step 4, as if by mistake. Add it again, with the same 3 m and limit of 1.5, and save.
- Right answer: the card stays open. NOTES.md says "Saving a ladder as it was does nothing".
- What happened: the ladder reads just as before, but the card was withdrawn, with "A ladder was changed."

### For the owner to decide
- **A part that's typed in the ladder editor, but not picked from the list, is dropped with no notice.** *Since fixed.* Fly (6, 0.5, 20) and (6, 1, 20). Type "Rudder" in full in the Parts of height step 2, and press "Save ladder". It saves without the part, and a change to Rudder then withdraws nothing. And if no part has the name that's typed, Enter saves the ladder as it stands, which withdraws the open card if anything else was edited.
- **Naming the wrong part on a step withdraws results and lifts trouble for good, with no preview.** Fly (6, 0.5, 20) and (6, 1, 20), have trouble at (6, 2, 20), and change Cockpit fairing, which withdraws nothing. Name that part on height step 1, and save. All three results are withdrawn, the trouble too, and taking the part off again restores none. "Log a change" lists what it will withdraw, before and after, but the editor does neither. The cards' stories date the withdrawal from the change, and don't mention the edit.
- **A chosen "Nothing new" can turn into a new step.** Fly (6, 0.5, 20) and (6, 1, 20). Type a wind of 2, and choose "Nothing new". Correct the wind to 2.6, and press Enter. The choice falls back to the suggested flight with no notice, so the card is for (6.5, 0.5, 20), though another "Nothing new" was on offer.
- **The open card's own page has neither of its warnings.** Have trouble at (6, 0.5, 20), issue that flight again, and wait 31 minutes. The field screen quotes the trouble and says that the wind is old. /log/2 shows the whole card, under "This is the next flight", and says neither. NOTES.md doesn't say which screens have to.
- **Following the editor's advice loses the unsaved ladder.** For an unknown part it says "Add it under Parts". Go there and come back, and every step and part that was added or removed is as it was before. Typed figures are quoted in a notice, but if only parts were picked, nothing is said.

### Also tried, with nothing found
- The offers in 2,700 states of 60 random seasons, against NOTES.md and a check of every flight on the ladders: their order, what each marks as new, and that none is missing. A ladder went without an allowed step only while there was trouble, which NOTES.md permits.
- 25 random seasons saved by each of three earlier releases (51eb8d2, 31a3b4c and 53de075), then opened and flown on by this one. Also, a new release under an open field screen.
- Two engineers demoting each other at once, inviting an address that has an account, a disabled invitation's link, a new ADMIN_EMAIL, and Back after signing out.
- Names and notes in the server's log, and in the pages that it draws for a supporter.
- Winds typed in four locales, typing and pressing before the script has loaded, a phone that sleeps with a request unsent, and a roster that changes under the form.
- Sorting and searching the log, odd addresses, leaving a report's confirmation by Back, and the screens with 3,000 cards on a 360 by 640 phone.
- A second server on the same data, a linked or missing folder, and a damaged file, which stops it from starting. With the file cut short, it starts from what's left, and says so in its log.

Backups weren't tried, since `stet deploy docker` needs a tool that this copy of Stet lacks.
