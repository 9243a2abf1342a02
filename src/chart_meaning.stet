// What each mark on the chart means, said of the saved rows. `chart.of` is proved to agree.
import ../share/ladders { Amount, Axis, Point }
import ./chart { Cell, Rung }
import ./state { State }

pub spec fn is_true_rung(db: State, axis: Axis, position: Int, rung: Rung) -> Bool {
  is_proven = any number: Int {
    counting(db, number) is some(point) and point.along(axis) >= rung.amount
  }

  was_proven = any number: Int {
    withdrawn(db, number) is some(point) and point.along(axis) >= rung.amount
  }

  match rung.standing {
    :proven => is_proven
    :start => position == 0 and not is_proven
    :in_doubt => position > 0 and was_proven and not is_proven
    :unproven => position > 0 and not (was_proven or is_proven)
  }
}

// Each speed is one flight's, and no flight that got as high and as far was faster. The starting
// level is never in doubt.
pub spec fn is_true_cell(db: State, height: Amount, shown: Cell) -> Bool {
  distance = shown.distance
  (if shown.proven is some(speed) {
    any number: Int { speed_at(counting(db, number), height, distance) == speed }
  })
    and (if shown.in_doubt is some(speed) {
      not is_at_least(shown.proven, speed)
        and not needs_no_proof(db, speed, height, distance)
        and any number: Int { speed_at(withdrawn(db, number), height, distance) == speed }
    })
    and every number: Int {
      (if speed_at(counting(db, number), height, distance) is some(speed) {
        is_at_least(shown.proven, speed)
      })
        and if speed_at(withdrawn(db, number), height, distance) is some(speed) {
          is_at_least(shown.proven, speed)
            or is_at_least(shown.in_doubt, speed)
            or needs_no_proof(db, speed, height, distance)
        }
    }
}

spec fn needs_no_proof(db: State, speed: Amount, height: Amount, distance: Amount) -> Bool {
  db.ladders.start() is some(start)
    and speed <= start.speed
    and height <= start.height
    and distance <= start.distance
}

spec fn counting(db: State, number: Int) -> Point? {
  entry = try db.log.row(number)
  if entry.counts() { entry.card.point } else { none }
}

// A clean flight whose result has been withdrawn.
spec fn withdrawn(db: State, number: Int) -> Point? {
  entry = try db.log.row(number)
  was_clean = entry.ending is :clean and entry.late_trouble is none
  if was_clean and entry.withdrawn_by is not none { entry.card.point } else { none }
}

spec fn speed_at(flight: Point?, height: Amount, distance: Amount) -> Amount? {
  point = try flight
  if point.height >= height and point.distance >= distance { point.speed } else { none }
}

spec fn is_at_least(shown: Amount?, speed: Amount) -> Bool {
  shown is some(amount) and amount >= speed
}

// `doubted` may leave out a withdrawn flight that one of `proven` has made good.
pub spec fn are_the_flights(db: State, proven: [Point], doubted: [Point]) -> Bool {
  (every point in proven {
    any number: Int { counting(db, number) == point }
  })
    and (every point in doubted {
      any number: Int { withdrawn(db, number) == point }
    })
    and every number: Int {
      (if counting(db, number) is some(point) { proven.has(point) })
        and if withdrawn(db, number) is some(point) {
          doubted.has(point) or any other in proven { other.covers(point) }
        }
    }
}
