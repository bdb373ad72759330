// Plans for a million members, in the shapes that are hardest for each part of the package.
import random
import turns

const members = 1_000_000

fn check_schedule(name: Str, gaps: [Int]) {
  start = Clock.monotonic()
  cycle = turns.plan(gaps)
  planned = Clock.monotonic()
  for member, gap in gaps {
    turn = cycle.turn_of(member) else panic("a member has no turn")
    if turn.period > gap or cycle.owner(turn.offset) != member {
      panic("a member has no turn within its gap")
    }
  }

  Console.print("{name}: planned in {planned - start}, looked up in {Clock.monotonic() - planned}")
}

fn check_refusal(name: Str, gaps: [Int], expected: turns.PlanError) {
  start = Clock.monotonic()
  _ = turns.plan(gaps) catch e {
    if e != expected { fail e }
    Console.print("{name}: refused in {Clock.monotonic() - start}")
    return
  }

  panic("a plan that should have been refused wasn't")
}

fn main() {
  var rng = random.new(1)
  check_schedule("full", List.filled(members, members))
  check_schedule("all different", List.filled_by(members, _ => members + rng.below(3 * members)))
  check_schedule("every size", List.filled_by(members, i => (1 << (21 + i % 42)) + i))
  check_refusal("one too many", List.filled(members + 1, members), :overloaded)

  // These two total exactly 1, which only the exact sum can tell from a little more.
  two_gaps = List.filled(400_000, 800_000) + List.filled(600_000, 1_200_000)
  check_refusal("tie of two gaps", two_gaps, :not_found)
  check_refusal(
    "tie of many",
    List.filled_by(members - 1, i => (i + 1) * (i + 2)) + [members],
    :not_found,
  )
}
