// What the field screen remembers until the crew leave it. A view's own vars won't do: after the
// browser's Back, a screen shows its old results, and starts over if its queries then bring news.
import router
import tab

const time_to_notice = 3s

type Showing = no_card | card(Int)

data Visit {
  number: Int = 0,
  noticed: Showing? = none,  // what was there at the start, or has had time to be noticed since
  meant_card: Int? = none,   // the card that a press is taken to be meant for
  pilot: Text? = none,       // the id of whoever has been chosen by hand for the next flight
}

var visit = Visit {}

// Use this as a form's key. Without one, the page puts back what was typed on an earlier visit.
pub live number = @visit.number

pub live chosen_pilot = @visit.pilot

pub fn choose_pilot(id: Str) { @visit.pilot = id }

fn end_visit() { @visit = Visit { number: @visit.number + 1 } }

task follow_address {
  loop {
    address = router.url
    await until router.url != address
    end_visit()
  }
}

// The browser may keep a page that it leaves, and bring it back just as it was.
task follow_document {
  loop {
    await Window.wait_for(["pagehide"])
    end_visit()
  }
}

// The field screen draws this, with the number of the card that it shows as open.
pub view FollowCard(open: Int?) {
  task wait_for_notice {
    run while tab.visible
    restart on open, @number

    if open is some(card) and is_too_new(card) { await sleep(time_to_notice) }
    @visit.noticed = if open is some(card) { :card(card) } else { :no_card }
  }

  task take_up_card {
    run while tab.visible
    restart on open, @visit.meant_card

    if open is none or @visit.meant_card is none { @visit.meant_card = open }
  }

  task forget_pilot {
    run while open is not none

    @visit.pilot = none
  }
}

// Whether a card has only just taken the place of the form, or of another card.
pub fn is_too_new(card: Int) -> Bool { @visit.noticed is some(showing) and showing != :card(card) }

// Takes a press for this card. It's false, once, if they last knew of another.
pub fn confirm_card(card: Int) -> Bool {
  meant = @visit.meant_card else card
  @visit.meant_card = card
  meant == card
}

// The card that's shown with the answer to their own save is no surprise.
pub fn accept_shown_card() { @visit.meant_card = none }
