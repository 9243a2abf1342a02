// Who the next card is for: whoever has been chosen by hand, or else the last card's pilot.
import ../../src/pilots { Choices, ListedPilot }
import ./pilot_picker { PilotPicker }

var chosen_id: Text? = none

// Nobody takes the place of a pilot who's retired, so that the crew have to choose.
pub fn among(choices: Choices) -> ListedPilot? {
  pilot_id = @chosen_id else choices.last else return none
  choices.pilots.first_where(pilot => pilot.id == pilot_id)
}

// A choice lasts until a card takes the form's place, or the visit ends.
pub fn forget_choice() { @chosen_id = none }

pub view NextPilotPicker(choices: Choices) {
  <PilotPicker
    label="Pilot"
    pilots={choices.pilots}
    chosen_id={among(choices)?.id else ""}
    on.choose={@chosen_id = value}
  />
}
