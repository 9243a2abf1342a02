// A slow, plain club, written from NOTES.md. It calls none of the real code, and where that
// compares the numbers of cards and changes, this keeps lists of what has happened since each
// flight.
import ../share/ladders { Amount, Axis, Ladder, Ladders, Point, Wind }
import ../share/status { Status }
import ./chart { Cell, Chart, Doubt, LadderChart, Level, ListedTrouble, Rung, Standing }
import ./evidence { Flight }

pub type Verdict = open | clean | troubled | scrubbed | withdrawn

// "Since" means since it was issued, or its trouble was recorded or last reported.
data ModelCard {
  pilot_id: Text,
  point: Point,
  builds_on: Int?,
  new_ladder: Axis?,
  verdict: Verdict = :open,
  parts: Set<Text> = Set(),
  changed_since: List<Text> = [],
  issued_since: List<Int> = [],
  lost_to: Text? = none,
}

pub type Model { ladders: Ladders, cards: List<ModelCard> = [], retired: Set<Text> = Set() }

pub fn Model.new(plan: Ladders) -> Model { Model { ladders: plan } }

pub fn Model.issue(edit self, pilot_id: Str, point: Point, builds_on: Int?) {
  from = if builds_on is some(basis) { @cards[basis - 1].point } else { @start() }
  is_repeat = @flights(:clean).any(flight => matches(flight.point, point))
  new_ladder = Axis.all.first_where(axis => point.along(axis) > from.along(axis) and not is_repeat)
  number = @cards.size + 1
  for edit card in @cards { card.issued_since.push(number) }
  @cards.push(ModelCard { pilot_id, point, builds_on, new_ladder })
  @settle()
}

pub fn Model.close(edit self, verdict: Verdict) {
  number = @cards.size
  if @cards.last()?.verdict != Verdict.open { return }
  @cards[number - 1].verdict = verdict
  if verdict is :troubled { @cards[number - 1].changed_since.clear() }
}

// The wind is taken as calm, since the open card's is within the limit that the new one will have.
pub fn Model.hand_over(edit self, pilot_id: Str) {
  card = @cards.last() else return
  if card.verdict is not :open
      or card.pilot_id == pilot_id
      or not @allows(pilot_id, card.point, 0) {
    return
  }

  @close(:scrubbed)
  @issue(pilot_id, card.point, card.builds_on)
}

pub fn Model.report(edit self, number: Int) {
  card = @cards[number - 1]
  @cards[number - 1] = ModelCard {
    pilot_id: card.pilot_id,
    point: card.point,
    builds_on: card.builds_on,
    new_ladder: card.new_ladder,
    verdict: :troubled,
    parts: card.parts,
  }

  @settle()
  if @flights(:open).any(open => @is_above_a_cap(open.point)) { @close(:withdrawn) }
}

pub fn Model.change(edit self, part: Str) {
  for edit card in @cards { card.changed_since.push(part) }
  @settle()
}

pub fn Model.set_retired(edit self, pilot_id: Str, is_retired: Bool) {
  if is_retired { @retired.add(pilot_id) } else { @retired.swap_remove(pilot_id) }
  @settle()
}

pub fn Model.set_ladder(edit self, axis: Axis, ladder: Ladder) {
  for trouble in @flights(:troubled) {
    figure = trouble.point.along(axis)
    retry = ladder.steps.map(step => step.amount).filter(it => it >= figure).min()
    if retry is some(amount) and amount != figure { return }
  }

  @close(:withdrawn)
  @ladders.set(axis, ladder)
  @settle()
}

// Withdraws whatever no longer stands.
fn Model.settle(edit self) {
  for edit card in @cards {
    for axis in Axis.all {
      for i, step in @ladders.along(axis).steps {
        if i > 0 and step.amount > card.point.along(axis) { continue }
        for part in step.parts { card.parts.add(part) }
      }
    }

    if card.lost_to is none {
      card.lost_to = card.changed_since.first_where(part => card.parts.has(part))
    }
  }

  last = @cards.last() else return
  has_lost_basis = last.builds_on is some(basis) and @status(basis) is not :clean
  if last.lost_to is not none or has_lost_basis or @is_held_back(last.point) { @close(:withdrawn) }
  if not @suits(last.pilot_id, last.point) { @close(:withdrawn) }
}

pub fn Model.status(self, number: Int) -> Status {
  card = @cards[number - 1]
  match (card.verdict, card.lost_to is none) {
    (:open, _) => :open
    (:scrubbed, _) => :scrubbed
    (:withdrawn, _) => :withdrawn
    (:clean, true) => :clean
    (:clean, false) => :in_doubt
    (:troubled, false) => :repaired
    (:troubled, true) => {
      later = card.issued_since.filter(it => @cards[it - 1].verdict is :clean)
      if later.any(it => matches(@cards[it - 1].point, card.point)) { :cleared } else { :troubled }
    }
  }
}

fn matches(point: Point, other: Point) -> Bool {
  Axis.all.all(axis => point.along(axis) >= other.along(axis))
}

fn Model.flights(self, wanted: Status) -> List<Flight> {
  List
    .filled_by(@cards.size, i => Flight { number: i + 1, point: @cards[i].point })
    .filter(flight => @status(flight.number) == wanted)
}

fn Model.amounts(self, axis: Axis) -> List<Amount> {
  @ladders.along(axis).steps.map(step => step.amount)
}

fn Model.start(self) -> Point {
  Point {
    speed: @amounts(:speed)[0],
    height: @amounts(:height)[0],
    distance: @amounts(:distance)[0],
  }
}

// A flight is past trouble if it would still match it after coming down a step.
fn Model.is_held_back(self, point: Point) -> Bool {
  @flights(:troubled).any(
    trouble => matches(point, trouble.point) and Axis.all.any(axis => {
      @amounts(axis).filter(it => it < point.along(axis)).max() is some(lower)
        and lower >= trouble.point.along(axis)
    })
  )
}

fn Model.is_above_a_cap(self, point: Point) -> Bool {
  @flights(:troubled).any(trouble => {
    axis = @cards[trouble.number - 1].new_ladder else return false
    if @is_beyond_ladders(trouble.point) { return false }
    retry = @amounts(axis).filter(it => it >= trouble.point.along(axis))[0]
    flown = @flights(:clean).map(flight => flight.point.along(axis))
    reached = @amounts(axis).filter(it => flown.any(figure => figure >= it))
    point.along(axis) > max(retry, reached.max() else retry)
  })
}

fn Model.is_beyond_ladders(self, point: Point) -> Bool {
  Axis.all.any(axis => @amounts(axis).all(it => it < point.along(axis)))
}

pub fn Model.experience(self, pilot_id: Str) -> List<Point> {
  @cards
    .filter(card => card.pilot_id == pilot_id and card.verdict is :clean)
    .map(card => card.point)
}

fn Model.suits(self, pilot_id: Str, point: Point) -> Bool {
  not @retired.has(pilot_id)
    and (@experience(pilot_id) + [@start()]).any(flown => @steps_up(flown, point) <= 1)
}

pub type Novelty = for_aircraft | only_for_pilot | nothing_new

pub fn Model.novelty(self, pilot_id: Str, point: Point) -> Novelty {
  if point == @start() { return :nothing_new }
  if not @flights(:clean).any(flight => matches(flight.point, point)) { return :for_aircraft }
  if @experience(pilot_id).any(flown => matches(flown, point)) {
    :nothing_new
  } else {
    :only_for_pilot
  }
}

// Whether a flight is one step up this ladder from the start, or from one of the pilot's flights.
pub fn Model.is_pilots_step(self, pilot_id: Str, point: Point, axis: Axis) -> Bool {
  (@experience(pilot_id) + [@start()]).any(
    flown => @steps_up(flown, point) == 1 and point.along(axis) > flown.along(axis)
  )
}

// The point has to be on the ladders.
pub fn Model.allows(self, pilot_id: Str, point: Point, wind: Wind) -> Bool {
  is_too_windy = Axis.all.any(axis => {
    @ladders.along(axis).steps
      .any(step => step.amount <= point.along(axis) and wind > step.max_wind)
  })

  is_near = @steps_up(@start(), point) <= 1
    or @flights(:clean).any(flight => @steps_up(flight.point, point) <= 1)
  is_near
    and not is_too_windy
    and not @is_held_back(point)
    and not @is_above_a_cap(point)
    and @suits(pilot_id, point)
}

fn Model.steps_up(self, from: Point, to: Point) -> Int {
  Axis.all.sum(
    axis => @ladders.along(axis).steps
      .count(step => from.along(axis) < step.amount <= to.along(axis))
  )
}

pub fn Model.chart(self) -> Chart {
  (proven, withdrawn) = (@flights(:clean), @flights(:in_doubt))
  trusted = proven.map(flight => flight.point) + [@start()]
  lost = withdrawn.filter(flight => not trusted.any(point => matches(point, flight.point)))
  blamed = lost.filter_map(flight => copy @cards[flight.number - 1].lost_to)
  var doubts = List<Doubt>()
  for part in Set.of(blamed) {
    doubts.push(Doubt { part, flights: blamed.count(it => it == part) })
  }

  Chart {
    ladders: Axis.all.map(axis => @ladder_chart(axis, proven, withdrawn)),
    levels: @amounts(:height).map(height => Level {
      height,
      cells: @amounts(:distance).map(distance => {
        (now, ever) =
          (top_speed(proven, height, distance), top_speed(proven + withdrawn, height, distance))
        is_start = ever is some(speed) and matches(@start(), Point { speed, height, distance })
        Cell { distance, proven: now, in_doubt: if ever == now or is_start { none } else { ever } }
      }),
    }),
    doubts,
    troubles: @flights(:troubled).map(it => ListedTrouble {
      number: it.number,
      point: it.point,
      is_beyond_ladders: @is_beyond_ladders(it.point),
    }),
    next: @flights(:open).first(),
  }
}

fn top_speed(flights: [Flight], height: Amount, distance: Amount) -> Amount? {
  flights
    .filter(it => it.point.height >= height and it.point.distance >= distance)
    .map(it => it.point.speed)
    .max()
}

fn Model.ladder_chart(self, axis: Axis, proven: [Flight], withdrawn: [Flight]) -> LadderChart {
  best = proven.map(it => it.point.along(axis)).max()
  rungs = @amounts(axis).map(amount => {
    var standing = Standing.unproven
    if withdrawn.any(it => it.point.along(axis) >= amount) { standing = :in_doubt }
    if amount == @amounts(axis)[0] { standing = :start }
    if best is some(reached) and reached >= amount { standing = :proven }
    Rung { amount, standing }
  })

  LadderChart { axis, best, rungs }
}
