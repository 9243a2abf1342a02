// The chart of what has been proven and what's back in doubt. Anyone who joins can see it, so it
// has no people's names, and nothing that was written about a flight or a change.
import server/backend { User }
import ../share/ladders { Amount, Axis, Ladder, Point }
import ./chart_meaning { are_the_flights, is_true_cell, is_true_rung }
import ./evidence { Evidence, Flight }
import ./records { Entry }
import ./state { State }

pub type Standing = start | proven | in_doubt | unproven

pub data Rung { amount: Amount, standing: Standing }

// `best` is the most that any flight which counts has reached.
pub data LadderChart { axis: Axis, best: Amount?, rungs: List<Rung> }

// One height and distance. `proven` is the fastest that they've been flown together by a flight
// that counts, and `in_doubt` is a faster speed whose proof has been withdrawn.
pub data Cell { distance: Amount, proven: Amount?, in_doubt: Amount? }

pub data Level { height: Amount, cells: List<Cell> }

// A part whose change withdrew clean flights, and how many of those haven't been made good.
pub data Doubt { part: Text, flights: Int }

// Trouble can't be flown again while a ladder is cut off below it.
pub data ListedTrouble { number: Int, point: Point, is_beyond_ladders: Bool }

pub data Chart {
  ladders: List<LadderChart>,
  levels: List<Level>,
  doubts: List<Doubt>,
  troubles: List<ListedTrouble>,
  next: Flight?,
}

export query get(_user: User, db: State) -> Chart? { of(db) }

// Gives none until the ladders are set.
pub fn of(db: State) -> Chart? {
  claim (result is none) == (db.ladders.start() is none)
  claim if db.is_valid() and result is some(chart) {
    (every ladder in chart.ladders {
      every i, rung in ladder.rungs { is_true_rung(db, ladder.axis, i, rung) }
    })
      and every level in chart.levels {
        every shown in level.cells { is_true_cell(db, level.height, shown) }
      }
  }

  start = db.ladders.start() else return none
  known = db.evidence()
  lost = lost_flights(db, known)
  (proven, doubted) = (known.clean.map(flight => flight.point), lost.map(entry => entry.card.point))
  prove if db.is_valid() { are_the_flights(db, proven, doubted) }

  Chart {
    ladders: Axis.all.map(axis => ladder_chart(axis, db.ladders.along(axis), proven, doubted)),
    levels: db.ladders.height.steps.map(level => Level {
      height: level.amount,
      cells: db.ladders.distance.steps.map(
        step => cell(level.amount, step.amount, start, proven, doubted)
      ),
    }),
    doubts: doubts(db, lost.filter(entry => not start.covers(entry.card.point))),
    troubles: known.troubles.map(trouble => ListedTrouble {
      number: trouble.number,
      point: trouble.point,
      is_beyond_ladders: not db.ladders.reach(trouble.point),
    }),
    next: db.open_card.map(card => Flight { number: card.number, point: card.point }),
  }
}

// The clean flights that have been withdrawn, and not made good.
fn lost_flights(db: State, known: Evidence) -> List<Entry> {
  claim every entry in result {
    entry.is_clean()
      and not known.proves(entry.card.point)
      and any number: Int { db.log.row(number) == entry }
  }

  db.log.all().values().filter(entry => entry.is_clean() and not known.proves(entry.card.point))
}

fn ladder_chart(axis: Axis, ladder: Ladder, proven: [Point], doubted: [Point]) -> LadderChart {
  claim result.axis == axis and result.rungs.size == ladder.steps.size
  claim every i, rung in result.rungs {
    rung.amount == ladder.steps[i].amount
      and rung.standing
        == standing(i == 0, reaches(proven, axis, rung.amount), reaches(doubted, axis, rung.amount))
  }

  var rungs = List<Rung>()
  for i, step in ladder.steps {
    is_proven = reaches(proven, axis, step.amount)
    was_proven = reaches(doubted, axis, step.amount)
    rungs.push(Rung { amount: step.amount, standing: standing(i == 0, is_proven, was_proven) })
  }

  LadderChart { axis, best: proven.map(point => point.along(axis)).max(), rungs }
}

fn reaches(flights: [Point], axis: Axis, amount: Amount) -> Bool {
  flights.any(point => point.along(axis) >= amount)
}

table standing(is_start: Bool, is_proven: Bool, was_proven: Bool) -> Standing {
  _    | true | _    => :proven
  true | _    | _    => :start
  _    | _    | true => :in_doubt
  _    | _    | _    => :unproven
}

fn cell(height: Amount, distance: Amount, start: Point, proven: [Point], doubted: [Point]) -> Cell {
  // The chart never joins one flight's speed to another's height or distance.
  claim if result.proven is some(shown) {
    any point in proven {
      point.speed == shown and point.height >= height and point.distance >= distance
    }
  }

  claim every point in proven {
    if point.height >= height and point.distance >= distance {
      result.proven is some(shown) and shown >= point.speed
    }
  }

  claim every db: State {
    if db.ladders.start() == start and are_the_flights(db, proven, doubted) {
      is_true_cell(db, height, result)
    }
  }

  best = fastest(proven, height, distance)
  lost = fastest(doubted, height, distance)
  is_made_good = best is some(kept) and lost is some(speed) and speed <= kept
  is_start = lost is some(speed) and start.covers(Point { speed, height, distance })
  Cell { distance, proven: best, in_doubt: if is_made_good or is_start { none } else { lost } }
}

fn fastest(flights: [Point], height: Amount, distance: Amount) -> Amount? {
  claim if result is some(speed) {
    any point in flights {
      point.speed == speed and point.height >= height and point.distance >= distance
    }
  }

  claim every point in flights {
    if point.height >= height and point.distance >= distance {
      result is some(speed) and speed >= point.speed
    }
  }

  flights
    .filter(point => point.covers(Point { speed: 0, height, distance }))
    .map(point => point.speed)
    .max()
}

fn doubts(db: State, lost: [Entry]) -> List<Doubt> {
  var counts = Map<Text, Int>()
  for entry in lost {
    if entry.withdrawn_by is some(number) and db.changes.get(number) is some(change) {
      counts.get_or_insert(change.part, 0) += 1
    }
  }

  counts.map((part, flights) => Doubt { part: db.part_name(part), flights })
}
