# Reviews

## 2027-01-08, after hand-overs (98badbe)
Each case starts from a new club with the example loaded, and pilots Ann, Bo and Cy. Flights are written (speed, height, distance), and are Ann's and clean unless it says otherwise.

### Bugs, worst first
**1. An old wind reading comes back as fresh after a visit to another screen.**
- Input: fly (6, 0.3, 20). At the field, type a wind of 1, and press Chart. Wait 11 minutes, press Field, and then "Get the test card".
- Right answer: the wind is blank, and there are no offers and no card. NOTES.md says that the form blanks a reading ten minutes after it was last typed. A second phone that stayed on the field screen did that.
- What happened: the wind was back at 1 with its offers, under "What you had typed here has been put back." Card 2 was issued in a wind of 1, with no warning that the reading was old. Seen in Chromium with the built server.
- In scenes, a reading that was 3 hours old got a card in the same way. The browser's Back also restores it, with no notice at all. A short visit is enough to start the ten minutes again: type the wind, wait 9 minutes, open the last card's notes and go Back, and 9 minutes later it's still there.

**2. On a phone that missed the end of a flight, the next card's form begins with the wrong pilot.**
- Input: Ann flies (6, 0.3, 20), and card 2 is issued to Bo for (6, 0.5, 20). A phone shows card 2 at the field, and is put away (`tab.hide()`). Someone else records card 2 as clean. Show the phone again, type a wind of 1, and press "Get the test card".
- Right answer: the form begins with Bo. NOTES.md says "The form begins with the last card's pilot".
- What happened: it began with Ann, the pilot of the card before last, though Bo's card 2 was shown beside it. Card 3 was issued to Ann. If Bo flies it and nobody notices the name, his flight is held to her experience and added to it, and that can't be corrected.
- That was in a scene. Chromium with the built server also chose Ann in every try where card 2 was recorded while the phone was offline, while its live connection was stalled, or while it was on the chart and then went Back. With a working live connection it chose Bo.

### For the owner to decide
None of these breaks a written rule, but each could hurt someone. All were seen with the built server.
- **A second tap on "Get the test card" can record the new card as clean.** Fly (6.5, 0.3, 20) and each faster step up to (8, 0.3, 20), which leaves three offers. On a 390 by 800 phone, Clean then appears just where the left of that button was. A second tap 0.6 s later proved (8, 0.5, 20), which nobody had flown. With a 1 s delay on the network, so did a tap that came 0.2 s after the reply. Only taps within about half a second of the first are dropped. The only way to take it back is to report trouble that never happened.
- **A change can turn an open card into a new step without the card saying so, and trouble on it then sets no cap.** Fly (6.5, 0.3, 20), (6.5, 0.3, 50), (6.5, 0.3, 100) and (6.5, 0.5, 100). Issue (6.5, 0.5, 20), which has nothing new, and change Rudder. That puts 0.5 m back in doubt, but the card stays open and marks nothing. Record it as troubled, fly (6, 0.5, 20), and a card for (6, 1, 20) is issued. Had the card been scrubbed and issued again after the change, it would have marked the height, and that last card would have been refused.
- **A card that a change has left above a cap gives no sign of it.** Fly (6, 0.5, 20), (6, 1, 20), (6, 1, 50), (6, 1, 100), (6, 2, 100) and (6.5, 0.3, 20), and have trouble at (6.5, 0.5, 20). Issue (6, 2, 20), and change Rudder. The card stays open with no warning, though the same flight would now be refused.
- **Changing any part that a troubled flight depended on drops its warning.** Have trouble at (6, 0.5, 20), with the note "Elevator jammed", and change Landing gear. The trouble is withdrawn, and the next card for that flight doesn't quote the note. A change to a starting level's part does that to all trouble.
- **Cutting off one ladder lifts a cap on another.** Fly (6.5, 0.3, 20), have trouble at (6.5, 0.5, 20), and fly (6, 0.5, 20). Then (6, 1, 20) is refused, until the speed ladder is cut back to 6.
- **Removing a step drops its wind limit for the steps above.** With a limit of 1 at 0.5 m, (6, 1, 20) is refused in a wind of 2.5. Remove that step, and it's issued. The editor says what happens to a removed step's parts, but not to its limit.
- **A warning can push Clean and Troubled wholly out of view.** On a 390 by 800 phone, a retry that quotes a 98-character note puts them behind and below the bottom bar, until the crew scroll. That's so with or without "Hand over".

### Also tried, with nothing found
- 60 random seasons, of 13,140 steps in all, through the built server, against a model written afresh from NOTES.md. They had hand-overs, changes, late reports, ladder edits and retirements. The two agreed on each card's status, each hand-over, whether each offer was allowed, and each pilot's count of flights.
- 1,500 cards on three ladders of 16 steps, where each call that was timed took about 10 ms or less.
- A power cut after a hand-over, a full disk during one, and data from the release before the roster.
- A supporter's requests, and demoting or disabling someone whose screen was open.
- A stalled live connection with replies up to 12 s late, asking for a card with no signal, and a card that changes while a note is being typed.
- Two engineers editing one ladder, odd figures in the editor, and odd pilots' names.
