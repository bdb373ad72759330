// The ways that a running cycle can refuse a call, and their messages.

// Why a newcomer was turned away.
pub type AdmitError = gap_below_one | no_room

AdmitError is Shown {
  fn text(self) -> Text {
    match self {
      :gap_below_one => "a gap has to be at least 1"
      :no_room => "no spare turn in this cycle's series is frequent enough; if the spare slots are scattered, moving members may make room"
    }
  }
}

// The number has left, or was never given.
pub type LeaveError = | no_such_member

LeaveError is Shown {
  fn text(self) -> Text { "no such member" }
}

// Why a member's gap wasn't changed.
pub type ChangeError =
  // The number has left, or was never given.
  | no_such_member
  | gap_below_one
  // The slot is below that of the cycle's latest change or move.
  | slot_went_back
  // No turn of the new period is made of just spare slots and the member's own.
  | no_room
  // There are such turns, but they all come after the member's next. Wait this many slots, which
  // goes just past it, and ask again.
  | not_yet(Int)

ChangeError is Shown {
  fn text(self) -> Text {
    match self {
      :no_such_member => LeaveError.no_such_member.text()
      :gap_below_one => AdmitError.gap_below_one.text()
      :slot_went_back => "slot went back"
      :no_room => "no room for a turn that frequent in this cycle's series"
      :not_yet(wait) => "not yet, wait {wait.with_noun("slot", "slots")} and ask again"
    }
  }
}

// Why a member wasn't moved.
pub type MoveError =
  // The number has left, or was never given.
  | no_such_member
  // The offset is below 0, or isn't below the member's period.
  | out_of_range
  // The slot is below that of the cycle's latest change or move.
  | slot_went_back
  // Another member owns a slot of the new turn.
  | taken
  // The member would wait longer than its gap. Wait this many slots, which goes just past its next
  // turn, and ask again.
  | not_yet(Int)

MoveError is Shown {
  fn text(self) -> Text {
    match self {
      :no_such_member => LeaveError.no_such_member.text()
      :out_of_range => "out of range"
      :slot_went_back => ChangeError.slot_went_back.text()
      :taken => "taken"
      :not_yet(wait) => ChangeError.not_yet(wait).text()
    }
  }
}
