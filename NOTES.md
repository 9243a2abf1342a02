# Notes

## Rules that always hold
Who may do what:
- A **supporter** sees the chart, and nothing else. Anyone can make an account, and starts as one, so the chart shows no people's names and no notes. A supporter can't find out a pilot's name or experience, who flew a card, or what was written about it.
- The **crew** also see the ladders, the parts, the roster and the log. They get cards, hand them over, and record how they went.
- A **chief engineer** also sets the ladders, keeps the list of parts and the roster, logs changes to parts, and gives out roles.

Cards:
- For as long as it's open, a card goes at most one step, on one ladder, beyond the starting level or one clean flight that still counts. The best of several flights are never combined.
- No card is issued in more wind than a step that it passes through allows. Its limit is the lowest among its own three steps and all those below.
- Only one card is open at a time, since there's one aircraft, and only that card can be recorded as clean.
- Nothing is ever removed from the log of cards, the log of changes or the roster. What a card said is never altered, including its pilot and the name that it was issued with.

At the field:
- **The wind's ten minutes.** The form never gets a card from a wind that was last typed ten or more minutes ago, even if the phone slept meanwhile. At ten minutes it blanks the wind and the offers, keeps the pilot, says to read the wind again, and gives up a request that's waiting for a signal. Any visit to another screen starts the form afresh, however short it was and however the crew return.
- **The wait.** No result is saved by a press that was meant for the form. When a card takes the place of the form or of another card, on anyone's field screen, Clean, Troubled and Scrub are unavailable for three seconds from when it shows, or from when a phone that was put away is shown again. A press that begins in that time does nothing, and isn't the stopped press. A screen that's opened with the card already there has no wait, but Back first shows the screen as it was left, so a card that then replaces that has one.
- **The stopped press.** No result is saved by a press that was meant for a card that has since been handed over. Anyone else who was looking at the old card has their first press of Clean, Troubled or Scrub stopped. If they press Troubled before their screen has heard, nothing is saved, and that's their stopped press. The page then names the card that has the flight, and shows what was typed, on every screen until that's dismissed or the page is reloaded.

Pilots:
- A pilot's experience is the flights whose cards were theirs and were recorded as clean. One that a change has withdrawn is still experience. One with trouble reported on it never is, even once that's cleared.
- For as long as it's open, a card also goes at most one step, on one ladder, beyond the starting level or a single flight in its pilot's experience. That needn't be the flight that it builds on, adds no parts to it, and never gets it past a rule for the aircraft.
- A card may be a new step for the aircraft on one ladder, and for its pilot on another. It marks only the aircraft's ladder, and trouble on it caps only that.
- No card is open for a retired pilot. Retiring a pilot withdraws their open card, and bringing them back restores their experience but not that card.

Hand-overs:
- A hand-over is all or nothing. Either the open card is scrubbed and the next is open for another pilot, with the same three figures, wind and wind limit, or it's refused and nothing has changed. The next card is issued at that moment, under every rule that any card is. So it marks what's new by then for its own pilot, it can clear trouble that was reported while the old card was open, and it's refused if it's beyond that pilot's experience or above a cap.
- Handing over doesn't make the wind reading any fresher. Its age is counted from when the flight's first card was issued.

Trouble:
- A troubled flight proves nothing, and withdraws no other result. It holds back every pilot, and any pilot who's allowed the flight may clear it.
- No card goes past it (matching it on every ladder, and a step beyond on any) until it has been flown again cleanly, or a part that it depended on has been changed.
- No card is offered or issued above uncleared trouble's cap, whatever its other two figures, and the refusal names the troubled card. The cap is on the ladder that the troubled card marked as new. It's the step where the trouble is flown again or, if that's higher, the highest step of that ladder that a flight that counts has reached. A card with nothing new for the aircraft sets no cap, even if it's new for its pilot.
- A retry isn't let through another trouble's cap, so two troubles can block each other. The engineer then has to change a part that one of them depends on, or cut a ladder off below one until the other is cleared.
- A ladder can't be changed so that it reaches an uncleared trouble's figure without a step at exactly that figure. The refusal names the card and the figure.
- Trouble is never cleared by a card issued before it was known. Only a card that's issued, or a change that's logged, after the latest report lifts it. So a report holds cards back even after a repair, however its card had ended, and even if earlier trouble on that card was cleared.

Changes:
- A flight depends on the parts of its three steps, and of every step below them. It also depends on all three starting levels' parts, even if it was flown below them, so no flight counts once one of those has been changed since its card was issued. An open card also depends on the parts of the flight that it builds on, but once it has been flown, its result stands by itself.
- When a part is changed, every result and open card that depended on it is withdrawn, and nothing else is. So if a change lowers a cap under an open card that didn't depend on the part, that card can still be flown, though it wouldn't be issued again.
- What's withdrawn never counts again. It has to be flown again.
- **The unpicked part.** A ladder is never saved without a part that's typed in it. While any step's Parts holds text that hasn't been picked, other than spaces, saving is refused. The editor names the first such step, quotes the text, and keeps all its edits. Enter picks from the list if that has a match, and unpicked text goes with its step if that's removed.

## Other rules
The next flight:
- The crew choose a pilot who isn't retired. Until they do so by hand, the form shows the last card's pilot, however late the phone hears of that card, or nobody if they're retired or there's no card yet. A choice by hand lasts until a card takes the form's place or they leave the screen. Picking the name that's already shown isn't a choice, since a browser doesn't report it. With nobody to choose, it says to ask the engineer.
- The offers are for the chosen pilot. First comes a troubled flight again, and then a step that's new for the aircraft on each ladder, the one furthest behind first. Each ladder still without a step then offers one that's new only for the pilot, their furthest behind first. Last comes a flight with nothing new for either, or the starting level.
- An offer goes lower on the other ladders if the wind or the pilot's experience needs that. If any allowed flight is a new step for either, at least one is offered, even if it has to go lower to keep clear of trouble. A step is offered on the ladder that its card will mark as new.
- A flight is new for a pilot if it's above the starting level, and no single flight in their experience has reached all three figures. If it isn't new for the aircraft too, its offer and its card say so, with the ladder. That goes for a retry as well.
- The crew may pick any step of each ladder in place of an offer. The same rules apply, and the page says why a pick can't be flown before they ask for its card.
- A refusal for a retired pilot, or for want of experience, names the pilot. If the aircraft's rules refuse too, it gives their reason instead.

The open card:
- A card that reaches uncleared trouble quotes what was written about that trouble, and no other notes.
- A screen that shows the open card also checks it every 5 seconds, in case its live connection has stalled.
- Cards don't expire, but the field screen warns once a card's wind reading is 30 minutes old.
- "Hand over" is shown with the open card at the field, if there's another pilot who isn't retired. Nobody is chosen to begin with, or once the card has changed or the chosen pilot is retired. Afterward the old card says "Handed over as card N.", and the new one "Handed over from card N." Notes that were typed for the old card aren't saved.

Trouble:
- Trouble can be reported on any closed card at any time, from its own page or, unless it was handed over, by a late press at the field. That flight then stops counting. The open card is withdrawn only if it builds on that flight, or is then past trouble, above a cap or beyond its pilot's experience.
- Trouble stays cleared if a change withdraws the flight that cleared it, but comes back if trouble is reported on that flight.
- Any ladder may be cut off below trouble. That trouble stays uncleared, but has no retry and sets no cap, and the chart says that it's beyond the ladders.
- If a late report or saved data leaves trouble between two steps, the higher one is where it's flown again, and where the chart marks it.

Ladders and parts:
- Wind isn't a fourth ladder, so a clean flight in calm air counts in any wind.
- Changing a ladder withdraws the open card. Results keep the speed, height and distance that were flown, and prove whichever steps now lie within those. Saving a ladder as it was does nothing, and isn't refused.
- When a step is removed in the editor, its parts join the next step up, once each, and show there before saving. The top step's parts go with it.
- A part that's newly named on a step applies to earlier results too, and withdraws those from before its last change. For that, a clean flight dates from when its card was issued, and trouble from when it was recorded or last reported. Taking a part off a step doesn't free earlier results from it.
- A change can't be undone or backdated, and is never refused because a screen was out of date.
- Renaming a part withdraws nothing, and a part can only be removed if no step, card or change names it.

The chart and the roster:
- A step is proven if a flight that counts reached it, and back in doubt if only a clean flight that's been withdrawn did. The starting level is never shown as in doubt, and nor is a flight that went no further. The chart's count of proven steps leaves out the start, and says so.
- The roster gives each pilot's number of clean flights, the date that the last one's card was issued, and their best figure on each ladder, all from their experience.
- Two parts can't share a name, and nor can two pilots, even if one is retired. Names are compared ignoring case and the spaces around them.
