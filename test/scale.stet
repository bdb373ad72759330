// Runs a million members, in the shapes that are hardest for each part of the package.
import random
import turns

const members = 1_000_000

fn check_schedule(name: Str, gaps: [Int]) {
  start = Clock.monotonic()
  cycle = turns.plan(gaps)
  planned = Clock.monotonic()
  for member, gap in gaps {
    turn = cycle.turn_of(member) else panic("a member has no turn")
    if turn.period > gap or cycle.owner(turn.offset) != member {
      panic("a member has no turn within its gap")
    }
  }

  Console.print("{name}: planned in {planned - start}, looked up in {Clock.monotonic() - planned}")
}

fn check_refusal(name: Str, gaps: [Int], expected: turns.PlanError) {
  start = Clock.monotonic()
  _ = turns.plan(gaps) catch e {
    if e != expected { fail e }
    Console.print("{name}: refused in {Clock.monotonic() - start}")
    return
  }

  panic("a plan that should have been refused wasn't")
}

fn shuffled(first: Int, edit rng: random.Rng) -> List<Int> {
  var numbers = List.filled_by(members, i => first + i)
  rng.shuffle(edit numbers)
  numbers
}

// Every member is replaced, and then all the newcomers leave too.
fn check_turnover(name: Str, gap: Int, series_start: Int, edit rng: random.Rng) {
  start = Clock.monotonic()
  var cycle = turns.plan(List.filled(members, gap))
  for at, member in shuffled(0, edit rng) {
    cycle.leave(member)
    if cycle.admit(gap) != members + at { panic("a newcomer didn't get the next number") }
  }

  for member in shuffled(members, edit rng) { cycle.leave(member) }
  if cycle.length != series_start or cycle.spare().size != 1 { panic("freed slots didn't join up") }
  if cycle.admit(series_start) != 2 * members { panic("a newcomer didn't get the next number") }
  Console.print("{name}: took {Clock.monotonic() - start}")
}

// Half of the members leave in pairs, which scatters 250,000 spare runs. The rest then speed up.
fn check_changes(edit rng: random.Rng) {
  gap = 1 << 20
  var cycle = turns.plan(List.filled(members, gap))
  for member in 0..members {
    if member % 4 < 2 { cycle.leave(member) }
  }

  start = Clock.monotonic()
  var waits = 0, now = 0
  for member in shuffled(0, edit rng) {
    turn = cycle.turn_of(member) else continue
    now += turn.wait_from(now)
    cycle.change_gap(member, gap / 2, now) catch :not_yet(wait) {
      waits += 1
      now += wait
      cycle.change_gap(member, gap / 2, now)
    }
  }

  if cycle.length != gap / 2 or cycle.spare_count() != (gap - members) / 2 {
    panic("a change didn't take effect")
  }

  Console.print("changes: took {Clock.monotonic() - start}, and {waits} had to wait")
}

// Every member moves from an even slot to the next one, which makes room for a gap of 2.
fn check_moves() {
  gap = 2_097_152
  var cycle = turns.plan(List.filled(members, gap))
  start = Clock.monotonic()
  var moved = 0
  for offset in 0..gap by 2 {
    member = cycle.owner(offset) else continue
    if cycle.move(member, offset + 1, offset + 1) != 0 { panic("a move gave the wrong wait") }
    moved += 1
  }

  if moved != members or cycle.spare_count() != 1_097_152 { panic("a move didn't take effect") }
  if cycle.admit(2) != members or cycle.turn_of(members) != (turns.Turn { offset: 0, period: 2 }) {
    panic("the newcomer didn't get the even slots")
  }

  Console.print("moves: took {Clock.monotonic() - start}")
}

fn main() {
  var rng = random.new(1)
  check_schedule("full", List.filled(members, members))
  check_schedule("all different", List.filled_by(members, _ => members + rng.below(3 * members)))
  check_schedule("every size", List.filled_by(members, i => (1 << (21 + i % 42)) + i))
  check_refusal("one too many", List.filled(members + 1, members), :overloaded)

  // These two total exactly 1, which only the exact sum can tell from a little more.
  two_gaps = List.filled(400_000, 800_000) + List.filled(600_000, 1_200_000)
  check_refusal("tie of two gaps", two_gaps, :not_found)
  check_refusal(
    "tie of many",
    List.filled_by(members - 1, i => (i + 1) * (i + 2)) + [members],
    :not_found,
  )

  check_turnover("turnover in one lane", 2_097_152, 1, edit rng)
  check_turnover("turnover of whole lanes", Int.max_value(), Int.max_value(), edit rng)
  check_changes(edit rng)
  check_moves()
}
