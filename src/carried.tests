import ./march { march, on, term, unqualified }

fn arrival(moved: Int, danger: Int?, entries_before: Int) -> Arrival {
  danger_at = danger.map(day => march(day).start_of_day())
  Arrival { moved_at: march(moved).start_of_day(), danger_at, entries_before }
}

test "a pass lifts a suspension if it's entered after the move, and made after it and the danger" {
  history = [on(9, :passed), on(5, :passed), on(3, :passed), on(9, :passed, unqualified)]
  lifted = [arrival(4, 1, 1), arrival(1, 4, 1), arrival(2, 1, 2), arrival(8, none, 0)]
  carrying = [arrival(5, 1, 1), arrival(1, 5, 1), arrival(2, 1, 3), arrival(2, 1, 4)]
  expect are_lifted(lifted, history, [term(1, 31)]) == [true, true, true, true]
  expect are_lifted(carrying, history, [term(1, 31)]) == [false, false, false, false]
  expect are_lifted([arrival(2, 1, 0)], [], [term(1, 31)]) == [false]
}
