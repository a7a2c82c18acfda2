import ./march { march, on, term, unqualified }

fn after(history: [Work]) -> Standing { standing(history, [term(1, 31)]) }

test "only a dangerous finding suspends a flue" {
  expect after([]) == :clear
  expect after([on(1, :defective), on(2, :repair), on(3, :defective)]) == :clear
  expect after([on(1, :passed), on(2, :dangerous, unqualified)]) == :awaiting_repair
}

test "clearance takes a repair, and then a qualified pass" {
  (danger, repair) = (on(1, :dangerous), on(3, :repair))
  expect after([danger, on(2, :passed)]) == :awaiting_repair
  expect after([danger, on(2, :passed), repair]) == :awaiting_reinspection
  expect after([danger, repair, on(4, :passed, unqualified)]) == :awaiting_reinspection
  expect after([danger, repair, on(4, :passed, unqualified), on(5, :passed)]) == :clear
}

test "a qualification counts from its first day to its last, until it's withdrawn" {
  history = [on(1, :dangerous), on(2, :repair), on(10, :passed)]
  expect standing(history, [each(term(10, 10), term(1, 20, march(11)))]) == :clear
  expect standing(history, [each(term(1, 9), term(11, 20), term(1, 20, march(10)))]) != :clear
  expect standing(history, [term(1, 20, march(5)), term(8, 20)]) == :clear
}

test "a fault that's found after a repair calls for a new repair" {
  fault = on(3, each(Kind.dangerous, :defective))
  expect after([on(1, :dangerous), on(2, :repair), fault, on(4, :passed)]) == :awaiting_repair
}

test "work that's entered late goes by when it was done" {
  expect after([on(5, :dangerous), on(4, :repair), on(6, :passed)]) == :awaiting_repair
  expect after([on(5, :dangerous), on(1, :dangerous), on(4, :repair)]) == :awaiting_repair
  expect after([on(1, :dangerous), on(4, :repair), on(3, :passed)]) == :awaiting_reinspection
  expect after([on(2, :repair), on(1, :dangerous), on(3, :passed)]) == :clear
}

test "a pass clears nothing that's entered after it" {
  expect after([on(1, :dangerous), on(3, :passed), on(2, :repair)]) == :awaiting_reinspection
  cleared = [on(2, :dangerous), on(3, :repair), on(4, :passed)]
  expect after(cleared + [on(1, :dangerous)]) == :awaiting_reinspection
}

test "work at the same moment doesn't count as later" {
  expect after([on(1, :dangerous), on(1, :repair)]) == :awaiting_repair
  expect after([on(1, :dangerous), on(2, :repair), on(2, :passed)]) == :awaiting_reinspection
}
