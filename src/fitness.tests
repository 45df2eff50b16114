fn seat(kind: SeatKind, side: Side?, weight: Weight = 75, level: Level? = none) -> Seat {
  Seat { kind, person: Person { side, weight, level } }
}

fn crew_of(seats: Seats, steering_seat: Int) -> Crew {
  Crew { seats, steering_seat, min_average: 70, max_average: 80 }
}

// The cox is far too light to count as a rower, and has a level 2 qualification.
fn coxed_pair(bow: Seat, stroke: Seat) -> Crew {
  crew_of([bow, stroke, seat(:cox, none, 45, 2)], 3)
}

fn weighing(bow: Weight, stroke: Weight) -> List<Problem> {
  coxed_pair(seat(:left, :left, bow), seat(:right, :either, stroke)).problems(:at_least(1))
}

test "the rowers' average may be at either end of the range, and isn't rounded into it" {
  expect weighing(60, 80) == []
  expect weighing(60, 100) == []
  expect weighing(69.9, 70) == [:too_light]
  expect weighing(80, 80.1) == [:too_heavy]
}

test "each seat that's empty or doesn't suit is named" {
  expect coxed_pair(seat(:left, :right), seat(:right, none)).problems(:at_least(1))
    == [:wrong_side(InSeat { seat: 1 }), :wrong_side(InSeat { seat: 2 })]
  expect coxed_pair(seat(:left, :either), Seat { kind: :right, person: none })
      .problems(:at_least(1))
    == [:empty_seat(InSeat { seat: 2 })]
}

test "a qualification covers its own level and those below it" {
  crew = coxed_pair(seat(:left, :left), seat(:right, :right))
  expect crew.problems(:at_least(each(1, 2))) == []
  expect crew.problems(:at_least(3)) == [:steerer_unqualified]
  expect crew.problems(:closed) == [:river_closed]
}

test "only the qualification of the person who steers counts" {
  seats: Seats = [seat(:left, :left, level: 3), seat(:right, :right)]
  expect crew_of(seats, 1).problems(:at_least(1)) == []
  expect crew_of(seats, 2).problems(:at_least(1)) == [:steerer_unqualified]
  expect crew_of([], 1).problems(:at_least(1)) == [:steerer_unqualified]
}
