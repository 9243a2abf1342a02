// What a flight's card would say, if the rules for the aircraft and for its pilot both allow it.
import ../share/ladders { Ladders, Point, Wind }
import ./evidence { Evidence, Refusal }
import ./experience { Experience }
import ./records { StepUp }

pub data Terms { builds_on: Int?, max_wind: Wind, step_up: StepUp?, pilot_step: StepUp? }

// The aircraft is asked first, so that its reason is the one that's given.
pub fn of(
  ladders: Ladders,
  known: Evidence,
  experience: Experience,
  point: Point,
  wind: Wind,
) -> Terms {
  claim succeeds == (known.allows(ladders, point, wind) and experience.allows(ladders, point))

  approval = known.approve(ladders, point, wind)
  if experience.basis(ladders, point) is none { fail Refusal.beyond_experience }
  is_proven = known.proves(point)
  Terms {
    builds_on: approval.builds_on,
    max_wind: approval.max_wind,
    step_up: if is_proven { none } else { StepUp.between(approval.from, point) },
    pilot_step: if is_proven { experience.step_up(ladders, point) } else { none },
  }
}
