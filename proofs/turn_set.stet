// Lemmas about which turns and slots a set has.
//
// Keep each `require` that only says that a number fits in an Int. A proof's numbers have no limit,
// and though the prover may infer one here, it may not in the release of an importing program.

part of turn_set

pub proof fn lists_its_turns(set: TurnSet) {
  spec runs = set.run_list()

  claim every turn: Turn {
    set.holds(turn) == any run in runs { run.holds(turn) }
  }

  claim every run in runs { set.holds(run.first()) }
  claim every slot: Int { set.copies_of(slot) == runs.count(run => run.has(slot)) }
  claim every base: Int {
    set.total_weight(base) == runs.sum(run => run.count * weight(base, run.period))
  }

  claim every i in 0..runs.size {
    every j in 0..i {
      (runs[j].period, runs[j].offset) < (runs[i].period, runs[i].offset)
    }
  }
}

pub proof fn has_its_slots(set: TurnSet, turn: Turn) {
  claim every slot: Int {
    if set.holds(turn) and turn.has(slot) { set.copies_of(slot) >= 1 }
  }
}

pub proof fn has_no_other_slots(set: TurnSet, slot: Int) {
  require Int.min_value() <= slot <= Int.max_value()

  claim set.copies_of(slot) == 0 or any turn: Turn { set.holds(turn) and turn.has(slot) }

  if set.by_start.entries().first_where(entry => entry.value.has(slot)) is some(entry) {
    turn = Turn { offset: slot.floor_mod(entry.value.period), period: entry.value.period }
    prove set.holds(turn) and turn.has(slot)
  }
}

pub proof fn counts_both(set: TurnSet, a: Turn, b: Turn, slot: Int) {
  require set.holds(a), set.holds(b), a.period != b.period
  require Int.min_value() <= slot <= Int.max_value()

  claim if a.has(slot) and b.has(slot) { set.copies_of(slot) >= 2 }
}
