#!/bin/sh
# Releases programs that import the package. Its own release doesn't show that they can be.
set -eu
. test/caller.sh

# The program plans 4, 8, makes one call, and prints the length.
check_one_call() {
  release "$1" <<END
import local/turns

fn main() {
  var cycle = turns.plan([4, 8])
  $2
  Console.print("{cycle.length}")
}
END
  expect_last_line "$1" "$3"
}

check_one_call leave 'cycle.leave(1)' 4
check_one_call change 'cycle.change_gap(1, 16, 0)' 16
check_one_call move '_ = cycle.move(1, 1, 0)' 8

examples=$(grep -c '^```stet$' README.md)
for number in $(seq "$examples"); do
  awk -v wanted="$number" '
    /^```$/ { is_inside = 0 }
    is_inside
    /^```stet$/ { is_inside = ++seen == wanted }
  ' README.md | release "example_$number"
done

release every_call <<'END'
import local/turns

fn main() {
  var cycle = turns.plan_ready_for([4, 8], 2)
  newcomer = cycle.admit(8)
  cycle.leave(0)
  cycle.change_gap(1, 16, 0)
  wait = cycle.move(newcomer, 1, 0)
  turn = cycle.turn_of(newcomer) else panic("the newcomer has no turn")
  owner = cycle.owner(1) else panic("slot 1 is spare")
  sizes = [turns.plan([4, 8]).length, cycle.turns.size, cycle.spare().size, cycle.spare_count()]
  Console.print("{owner} {wait} {turn.wait_from(0)} {sizes}")
}
END
expect_last_line every_call '2 1 1 [8, 3, 5, 13]'

# If a program with every call needs none of the package's proofs, nor does one with fewer calls.
# A `proved require` on a `pub fn` brings them in, so such a function has to be `internal`.
grep -q '^claims: [0-9]*, not proved here' "$projects/every_call.log" || {
  echo "every_call: its release proved the package's claims again"
  exit 1
}
