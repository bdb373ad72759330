import turns { AdmitError, ChangeError, LeaveError, MoveError, PlanError, ReadyError, plan }

test "each refusal of a plan says what went wrong" {
  expect "{PlanError.gap_below_one(2)}" == "member 2 has a gap below 1"
  expect "{PlanError.overloaded}" == "the members need more than all of the slots"
  expect "{PlanError.not_found}"
    == "no schedule was found, though the members don't need more than all of the slots"
  expect "{ReadyError.ready_gap_below_one}" == "the gap to be ready for has to be at least 1"
}

test "each refusal of a newcomer says what went wrong" {
  expect "{AdmitError.gap_below_one}" == "a gap has to be at least 1"
  expect "{AdmitError.no_room}"
    == "no spare turn in this cycle's series is frequent enough; if the spare slots are scattered, moving members may make room"
}

// A turn outside the series may be spare.
test "a newcomer is only told that the series has no spare turn" {
  expect "{AdmitError.no_room}".starts_with("no spare turn in this cycle's series ")
}

test "a newcomer that finds the spare slots scattered is told about moving members" {
  var cycle = plan([4, 4, 4, 4])
  cycle.leave(1)
  cycle.leave(2)
  expect cycle.admit(2) fails e and "{e}".ends_with("moving members may make room")
}

test "the refusal of a leaver says what went wrong" {
  expect "{LeaveError.no_such_member}" == "no such member"
}

test "each refusal of a change says what went wrong" {
  expect "{ChangeError.no_such_member}" == "no such member"
  expect "{ChangeError.gap_below_one}" == "a gap has to be at least 1"
  expect "{ChangeError.slot_went_back}" == "slot went back"
  expect "{ChangeError.no_room}" == "no room for a turn that frequent in this cycle's series"
  expect "{ChangeError.not_yet(2)}" == "not yet, wait 2 slots and ask again"
}

test "each refusal of a move says what went wrong" {
  expect "{MoveError.no_such_member}" == "no such member"
  expect "{MoveError.out_of_range}" == "out of range"
  expect "{MoveError.slot_went_back}" == "slot went back"
  expect "{MoveError.taken}" == "taken"
  expect "{MoveError.not_yet(1)}" == "not yet, wait 1 slot and ask again"
}

// A switch to a new plan can miss anyone's deadline.
test "no refusal by a running cycle suggests a plan" (
  admit: AdmitError,
  leave: LeaveError,
  change: ChangeError,
  move: MoveError,
) {
  expect not "{admit} {leave} {change} {move}".contains("plan")
}
