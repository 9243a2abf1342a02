// Small things that several screens draw.
import icons { Icon }
import ../../share/ladders { Axis }
import ../../src/parts { NamedPart }

pub view AxisIcon(axis: Axis) {
  match axis {
    :speed => <Icon name={icons.gauge}/>
    :height => <Icon name={icons.arrow_up_from_line}/>
    :distance => <Icon name={icons.arrow_right_from_line}/>
  }
}

pub view PartBadges(names: [Text]) {
  <span class="part-badges">
    for name in names { <span class="badge">{name}</span> }
    if names.is_empty() { <span class="muted">"No parts"</span> }
  </span>
}

pub view CardButton(...button) {<button class="primary" ...>"Get the test card"</button>}

pub fn part_name(all_parts: [NamedPart], id: Str) -> Text {
  all_parts.first_where(part => part.id == id)?.name else "A removed part"
}

pub fn step_name(position: Int) -> Text {
  if position == 0 { "Start" } else { "Step {position}" }
}
