# Notes

## Open questions
- **Should a change that lowers a cap withdraw an open card that's then above it?** Today it doesn't, since SPEC.md has a change withdraw exactly what depended on the part. It takes a change that withdraws the only flight to have reached the card's step, when the card builds on another. That card can still be flown, but wouldn't be issued again. The alternative is to withdraw it, as a late report does.
- **Should a retry be let through another trouble's cap?** Today it isn't, so two troubles can block each other. Change the main spar, and then report trouble on a first flight at 1 m (at 7 m/s) and a first at 6.5 m/s (at 2 m): each retry is above the other's cap. The engineer then has to change a part that one of them depends on, or cut a ladder off below one until the other is cleared.

## Rules that always hold
Who may do what:
- A **supporter** sees the chart, and nothing else. Anyone can make an account, and starts as one, so the chart shows no people's names and no notes.
- The **crew** also see the ladders, the parts and the log. They get cards, and record how they went.
- A **chief engineer** also sets the ladders, keeps the list of parts, logs changes to them, and gives out roles.
- Only the crew and the chief engineer can find out who flew a card, or what was written about it.

Cards:
- A card goes at most one step, on one ladder, beyond the starting level or one clean flight that still counts. The best of several flights are never combined. That holds for as long as the card is open.
- No card is issued in more wind than a step that it passes through allows. Its limit is the lowest among its own three steps and all those below.
- Only one card is open at a time, since there's one aircraft, and only that card can be recorded as clean.

Trouble:
- A troubled flight proves nothing, and withdraws no other result.
- No card goes past it (matching it on every ladder, and a step beyond on any) until it has been flown again cleanly, or a part that it depended on has been changed.
- No card is offered or issued above uncleared trouble's cap, whatever its other two figures, and the refusal names the troubled card. The cap is on the ladder that the troubled card marked as new. It's the step where the trouble is flown again or, if that's higher, the highest step of that ladder that a flight that counts has reached. A card with nothing new sets no cap.
- A ladder can't be saved if it reaches an uncleared trouble's figure without a step at exactly that figure. The refusal names the card and the figure.
- Trouble is never cleared by a card issued before it was known. Only a card that's issued, or a change that's logged, after the latest report lifts it. So a report holds cards back even after a repair, however its card had ended, and even if earlier trouble on that card was cleared.

Changes:
- A flight depends on the parts of its three steps, and of every step below them. It also depends on all three starting levels' parts, even if it was flown below them, so no flight counts once one of those has been changed since its card was issued.
- When a part is changed, every result and open card that depended on it is withdrawn, and nothing else is.
- What's withdrawn never counts again. It has to be flown again.
- Nothing is ever removed from the log of cards or the log of changes, and what a card said is never altered.

## Other rules
- A ladder's first step is its starting level, which needs no proof. Each step is higher than the one before, and a ladder has at most 16.
- The crew choose among a few offers: a troubled flight again, then a step on each ladder (the one furthest behind first), then a flight with nothing new. An offer goes lower on the other ladders if the wind needs that. A step is offered on the ladder that its card will mark as new.
- A card that reaches uncleared trouble quotes what was written about that trouble, and no other notes.
- A step is proven if a flight that counts reached it, and back in doubt if only a clean flight that's been withdrawn did. The starting level is never shown as in doubt, and nor is a flight that went no further.
- Wind isn't a fourth ladder, so a clean flight in calm air counts in any wind.
- Speeds and winds are in m/s, and heights and distances in meters, all to one decimal place.
- A club with no parts or ladders can load an example, whose figures are made up.
- An open card also depends on the parts of the flight that it builds on. Once it has been flown, its result stands by itself.
- Trouble can be reported on any card at any time, even one that was withdrawn, scrubbed or already recorded. That flight then stops counting, and the open card is withdrawn if it builds on that flight, or is then past trouble or above a cap. Any other open card can still be recorded as clean, and counts.
- Trouble stays cleared if a change withdraws the flight that cleared it, but comes back if trouble is reported on that flight.
- A screen that shows the open card also checks it every 5 seconds, in case its live connection has stalled.
- Ten minutes after a wind reading was last typed, the form blanks it and its offers, and says to read the wind again, even if the phone slept meanwhile. The pilot's name stays.
- A card that won't be flown is scrubbed. Cards don't expire, but after 30 minutes the page says to read the wind again.
- Changing a ladder withdraws the open card. Results keep the speed, height and distance that were flown, and prove whichever steps now lie within those.
- Any ladder may be cut off below trouble. That trouble stays uncleared, but has no retry and sets no cap, and the chart says that it's beyond the ladders.
- If a late report or saved data leaves trouble between two steps, the higher one is where it's flown again, and where the chart marks it. Until it's cleared, any change to that ladder has to put its step back, or end below it. Saving a ladder as it was does nothing, and isn't refused.
- When a step is removed in the editor, its parts join the next step up, once each, and show there before saving. The top step's parts go with it, as does any removed step's wind limit. A part can still be taken off by hand.
- A part that's newly named on a step applies to earlier results too, and withdraws those from before its last change. For that, a clean flight dates from when its card was issued, and trouble from when it was recorded or last reported. Taking a part off a step doesn't free earlier results from it.
- A change can't be undone or backdated, and is never refused because a screen was out of date.
- Two parts can't share a name. Renaming a part withdraws nothing, and a part can only be removed if no step, card or change names it.
