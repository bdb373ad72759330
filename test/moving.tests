import turns { Run, Turn, plan, plan_ready_for }
import ./helpers { owners, spare_slots }

test "a move makes room for a newcomer" {
  var cycle = plan([4, 4, 4, 4])
  expect cycle.turns.map(turn => turn?.offset) == [0, 2, 1, 3]
  cycle.leave(1)
  cycle.leave(2)
  expect cycle.admit(2) fails :no_room
  expect cycle.move(3, 2, 1) == 1
  expect cycle.admit(2) == 4
  expect owners(cycle) == [0, 4, 3, 4]
  expect cycle.move(1, 0, 1) fails :no_such_member
}

test "the answer counts the slots to the first turn in the new place" {
  (slot, wait) = each((2, 5), (-4, 3), (Int.max_value(), 0))
  var cycle = plan([2, 8])
  expect cycle.turns.map(turn => turn?.offset) == [0, 1]
  expect cycle.move(1, 7, slot) == wait
  expect cycle.length == 8 and spare_slots(cycle) == [1, 3, 5]
}

test "a turn is taken if another member owns any of its slots" {
  var cycle = plan([4, 8])
  expect cycle.turns.map(turn => turn?.offset) == [0, 2]
  expect cycle.owner(6) is none
  expect cycle.move(0, 2, 1) fails :taken
  expect cycle.move(0, 3, 1) == 2
  expect spare_slots(cycle) == [0, 1, 4, 5, 6]
}

test "a move to the same offset changes nothing, and nor does a refusal" {
  planned = plan([4, 8])
  var cycle = copy planned
  expect cycle.move(1, 2, 3) == 7
  expect cycle.move(1, 4, 3) fails :taken
  expect cycle.move(1, each(8, -1, Int.min_value(), Int.max_value()), 3) fails :out_of_range
  expect cycle.move(each(2, -1, Int.min_value(), Int.max_value()), -1, 3) fails :no_such_member
  expect cycle.turns == planned.turns and cycle.spare() == planned.spare()
}

test "a member that has moved can change its gap" {
  var cycle = plan([5])
  expect cycle.turn_of(0) == Turn { offset: 0, period: 5 }
  expect cycle.move(0, 3, 1) == 2
  expect spare_slots(cycle) == [0, 1, 2, 4]
  cycle.change_gap(0, 10, 4)
  expect cycle.turn_of(0) == Turn { offset: 8, period: 10 }
}

test "a member can move to the far end of the longest period" {
  var cycle = plan([4_611_686_018_427_387_904])
  expect cycle.turn_of(0)?.offset == 0
  expect cycle.move(0, 4_611_686_018_427_387_903, 1) == 4_611_686_018_427_387_902
  expect cycle.owner(0) is none
}

test "a member can move to the middle of the longest spare run" {
  top = Int.max_value()
  var cycle = plan([top])
  expect cycle.move(0, top / 2, 1) == top / 2 - 1
  expect cycle.spare() == [
    Run { offset: 0, count: top / 2, period: top },
    Run { offset: top / 2 + 1, count: top / 2, period: top },
  ]
}

test "a move that would overrun the member's gap has to wait until after its next turn" {
  var cycle = plan([4])
  expect cycle.move(0, 1, 2) fails :not_yet(3)
  expect cycle.move(0, 3, 4) fails :not_yet(1)
  expect cycle.turn_of(0) == Turn { offset: 0, period: 4 }
  expect cycle.move(0, 3, 5) == 2
}

test "a member that hasn't been served yet counts as served one period before its first turn" {
  var cycle = plan([1000, 1000])
  expect cycle.turns.map(turn => turn?.offset) == [0, 500]
  expect cycle.move(1, 501, 0) fails :not_yet(501)
  expect cycle.move(1, 501, 501) == 0
}

test "a turn that's both taken and too late is reported as taken" {
  var cycle = plan([4, 4])
  expect cycle.move(0, 2, 0) fails :taken
}

test "a gap that's longer than the period allows a later turn, but delays don't add up past it" {
  var cycle = plan([4])
  expect cycle.admit(10) == 1 and cycle.turn_of(1) == Turn { offset: 2, period: 8 }

  // It was served in slot 2, so it has to be served again by slot 12.
  expect cycle.move(1, 5, 10) fails :not_yet(1)
  expect cycle.move(1, 3, 10) == 1
  expect cycle.move(1, 5, 11) fails :not_yet(1)

  // Once it's served in slot 11, it has until slot 21.
  expect cycle.move(1, 5, 19) == 2
}

test "a move can be undone until the member is served in its new place" {
  var cycle = plan([8])
  expect cycle.move(0, 3, 1) == 2
  var served = copy cycle
  expect cycle.move(0, 0, 3) == 5
  expect served.move(0, 4, 11) fails :not_yet(1)
}

test "a shorter gap limits a move, even if the period stayed the same" {
  var cycle = plan([4])
  cycle.change_gap(0, 7, 1)
  var patient = copy cycle
  expect patient.move(0, 3, 8) == 3
  cycle.change_gap(0, 4, 5)
  expect cycle.move(0, 3, 8) fails :not_yet(1)
}

test "a shorter gap counts from the slot of the change" {
  var cycle = plan_ready_for([7], 1)
  expect cycle.turn_of(0) == Turn { offset: 0, period: 4 }

  // It was served in slot 0, and is now due by slot 6.
  cycle.change_gap(0, 4, 3)
  expect cycle.move(0, 3, 4) fails :not_yet(1)
  expect cycle.move(0, 2, 4) == 2
}

test "a longer gap doesn't let a move put off the turn that was already due" {
  var cycle = plan([4])
  cycle.change_gap(0, 16, 1)
  expect cycle.move(0, 10, 1) fails :not_yet(4)
}
