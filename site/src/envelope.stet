// The field seen from the side, with a cell for each height and distance. It shows what has been
// flown all at once, which three separate ladders can't.
import icons { Icon }
import widgets/tooltips
import ../../share/ladders { Amount, Axis, plain, Point }
import ../../src/chart { Cell, Chart, Standing }

pub view Envelope(shown: Chart) {
  <div class="card stack">
    <hgroup>
      <h2>"Flight envelope"</h2>
      <p>"The fastest clean flight to reach each height and distance, in m/s."</p>
    </hgroup>
    <div class="plot" tabindex="0" role="group" aria-label="Flight envelope">
      <div class="sky">
        for row, level in reverse shown.levels key row {
          <div class="level">
            <span class="tick">{Axis.height.text(level.height)}</span>
            for column, cell in level.cells key column {
              <CellMark
                height={level.height}
                cell={cell}
                is_start={row == 0 and column == 0}
                is_next={shown.next is some(card) and is_in(shown, card.point, level.height, cell)}
                has_trouble={shown.troubles.any(
                  flight => is_in(shown, flight.point, level.height, cell)
                )}
              />
            }
          </div>
        }
        <div class="level ground">
          <span class="tick"></span>
          for column, cell in shown.levels[0].cells key column {
            <span>{Axis.distance.text(cell.distance)}</span>
          }
        </div>
      </div>
    </div>
    <div class="row legend">
      <span><i class="mark-proven"></i>"Proven"</span>
      <span><i class="mark-in_doubt"></i>"Back in doubt"</span>
      <span><i class="mark-unproven"></i>"Not proven"</span>
      <span><Icon name={icons.triangle_alert} class="trouble-icon"/>"Trouble"</span>
      <span><Icon name={icons.plane} class="next-icon"/>"Next flight"</span>
    </div>
    <tooltips.Tooltips/>
  </div>
}

// If an edit has left a flight between two steps, it's marked on the higher, where it'd be flown
// again.
fn is_in(shown: Chart, point: Point, height: Amount, cell: Cell) -> Bool {
  level = shown.levels.first_where(it => it.height >= point.height) else return false
  level.height == height
    and level.cells.first_where(it => it.distance >= point.distance)?.distance == cell.distance
}

view CellMark(height: Amount, cell: Cell, is_start: Bool, is_next: Bool, has_trouble: Bool) {
  label = describe(height, cell, is_next, has_trouble)

  <div
    class="cell mark-{standing(cell, is_start).name}"
    class.is-next={is_next}
    class.has-trouble={has_trouble}
    role="img"
    aria-label={label}
    data-tip={label}
  >
    if cell.proven is some(speed) { <b>{plain(speed)}</b> } else if is_start { "Start" }
    if cell.in_doubt is some(speed) {
      <s class.mark-in_doubt={cell.proven is not none or is_start}>{plain(speed)}</s>
    }
    if has_trouble { <Icon name={icons.triangle_alert} class="trouble-icon"/> }
    if is_next { <Icon name={icons.plane} class="next-icon"/> }
  </div>
}

fn standing(cell: Cell, is_start: Bool) -> Standing {
  if cell.proven is not none { return :proven }
  if is_start { return :start }
  if cell.in_doubt is none { :unproven } else { :in_doubt }
}

fn describe(height: Amount, cell: Cell, is_next: Bool, has_trouble: Bool) -> Text {
  var facts = List<Text>()
  if cell.proven is some(speed) { facts.push("proven at {Axis.speed.text(speed)}") }
  if cell.in_doubt is some(speed) { facts.push("in doubt at {Axis.speed.text(speed)}") }
  if facts.is_empty() { facts.push("not proven") }
  if has_trouble { facts.push("trouble") }
  if is_next { facts.push("next flight") }
  "{plain(height)} m up, {plain(cell.distance)} m: {facts.join(", ")}"
}
