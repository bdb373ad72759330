#!/bin/sh
# Releases programs whose own claims rest on the package's, which their releases prove again.
# Run it from the package's folder. With an empty cache it takes several minutes.
set -eu
. test/caller.sh

# Inside the package, the prover infers that a lemma's arguments fit in code's types. A caller's
# release may not, so each lemma that it can reach has to say so in a `require`.
stet prove --thorough -v > "$projects/proofs.log" 2>&1 || { cat "$projects/proofs.log"; exit 1; }
grep ': proved, for values that code can hold' "$projects/proofs.log" | while IFS=: read -r file line _; do
  lemma=$(head -n "$line" "$file" | sed -n 's/.*proof fn \([a-z_]*\).*/\1/p' | tail -n 1)
  case $file:$lemma in
    proved.stet:* | bases.stet:chosen_in_any_order) ;;  # No caller reaches these.
    run.stet:runs_add_up) ;;  # It bounds its length, and is only listed for the slots below that.
    *) echo "$file:$line: $lemma needs a require that bounds its arguments"; exit 1 ;;
  esac
done

# The program plans 4, 8, makes one call in a function that has a claim, and prints the length.
check_claim() {
  release "$1" <<END
import local/turns

fn adjust(edit cycle: turns.Cycle, number: Int) {
  claim $3

  $2
}

fn main() {
  var cycle = turns.plan([4, 8])
  adjust(edit cycle, 1)
  Console.print("{cycle.length}")
}
END
  expect_last_line "$1" "$4"
}

check_claim leave 'cycle.leave(number)' 'cycle.turn_of(number) is none' 4
check_claim change 'cycle.change_gap(number, 16, 0)' \
  'if succeeds { cycle.turn_of(number) is some(turn) and turn.period <= 16 }' 16
check_claim move '_ = cycle.move(number, 1, 0)' 'cycle.length == old cycle.length' 8
check_claim admit '_ = cycle.admit(max(number, 32))' 'cycle.length >= old cycle.length' 32
check_claim spare 'if cycle.spare_count() > number { _ = cycle.admit(32) }' \
  'cycle.spare_count() <= cycle.length' 32
check_claim plan 'cycle = turns.plan([number])' 'if succeeds { cycle.turns.size == 1 }' 1
