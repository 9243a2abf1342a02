import ../share/ladders { at, sample_ladders }
import ./records { log_of }

fn basis(log: [Entry], point: Point, wind: Wind = 0) -> Int? {
  Evidence(log).approve(sample_ladders(), point, wind).builds_on
}

test "with nothing flown, a card goes at most one step beyond the start" {
  expect basis([], each(at(6, 0.5, 50), at(7, 0.5, 50), at(6, 1, 50))) is none
  expect basis([], each(at(8, 0.5, 50), at(7, 1, 50))) fails :too_far
  expect basis([], at(6.5, 0.5, 50)) fails :off_the_ladders
}

test "the wind may reach a step's limit, but not pass it" {
  expect basis([], at(6, 1, 50), wind: 3) is none
  expect basis([], at(6, 1, 50), wind: 3.1) fails e and e == Refusal.too_windy(3)
}

test "the best of several flights aren't combined" {
  log = log_of([(at(7, 0.5, 50), :clean), (at(6, 1, 50), :clean)])
  expect basis(log, at(7, 1, 50)) == 2
  expect basis(log, each(at(7, 1, 100), at(8, 1, 50))) fails :too_far
}

test "only a clean flight that still counts is built on" {
  var log = log_of([(at(7, 0.5, 50), :clean)])
  expect basis(log, at(8, 0.5, 50)) == 1
  match each(0..3) {
    0 => log[0].withdrawn_by = 1
    1 => log[0].late_trouble = records.LateTrouble { reported: records.stamp, last_card: 1 }
    else => log[0].ending = :scrubbed
  }

  expect Evidence(log).clean.is_empty()
}

test "a card builds on a flight that went no further than it does, if there is one" {
  log = log_of([(at(7, 0.5, 50), :clean), (at(8, 0.5, 50), :clean)])
  expect basis(log, at(7, 1, 50)) == 1
}

test "trouble holds back what's past it, until it's flown cleanly or withdrawn" {
  (hop, past) = (at(7, 0.5, 50), at(7, 1, 50))
  var log = log_of([(hop, :clean), (hop, :troubled), (at(6, 1, 50), :clean), (hop, :clean)])
  expect basis(log[..3], past) fails :past_trouble(2)
  expect basis(log[..3], hop) is none and basis(log[..3], at(6, 2, 50)) == 3
  expect basis(log, past) == 4
  log[1].withdrawn_by = 1
  expect basis(log[..3], past) == 3
}
