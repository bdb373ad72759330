#!/bin/sh
# Releases programs that import the package. Its own release doesn't show that they can be.
# Run it from the package's folder. With an empty cache it takes several minutes.
set -eu

package=$PWD
projects=$(mktemp -d)
trap 'rm -rf "$projects"' EXIT

# Makes a fresh project of the program on standard input, adds the package, and releases it.
release() (
  name=$1
  mkdir "$projects/$name"
  cd "$projects/$name"
  stet new . tool empty < /dev/null > /dev/null
  rm -f src/* test/*
  cat > src/main.stet
  if ! { stet add "$package" local/turns && stet release -v; } > "../$name.log" 2>&1; then
    cat "../$name.log"
    echo "$name: the release failed"
    exit 1
  fi

  out/main > "../$name.printed"
)

expect_last_line() {
  printed=$(tail -n 1 "$projects/$1.printed")
  [ "$printed" = "$2" ] || { echo "$1: expected '$2', but it printed '$printed'"; exit 1; }
}

# The program plans 4, 8, makes one call, and prints the length.
check_one_call() {
  release "$1" <<END
import local/turns

fn main() {
  var cycle = turns.plan([4, 8])
  $2
  Console.print("{cycle.length}")
}
END
  expect_last_line "$1" "$3"
}

check_one_call leave 'cycle.leave(1)' 4
check_one_call change 'cycle.change_gap(1, 16, 0)' 16
check_one_call move '_ = cycle.move(1, 1, 0)' 8

examples=$(grep -c '^```stet$' README.md)
for number in $(seq "$examples"); do
  awk -v wanted="$number" '
    /^```$/ { is_inside = 0 }
    is_inside
    /^```stet$/ { is_inside = ++seen == wanted }
  ' README.md | release "example_$number"
done

# README.md's one block of text is what its first example prints.
awk '/^```$/ { is_inside = 0 } is_inside; /^```text$/ { is_inside = 1 }' README.md |
  diff - "$projects/example_1.printed"

release every_call <<'END'
import local/turns

fn main() {
  var cycle = turns.plan_ready_for([4, 8], 2)
  newcomer = cycle.admit(8)
  cycle.leave(0)
  cycle.change_gap(1, 16, 0)
  wait = cycle.move(newcomer, 1, 0)
  turn = cycle.turn_of(newcomer) else panic("the newcomer has no turn")
  owner = cycle.owner(1) else panic("slot 1 is spare")
  sizes = [turns.plan([4, 8]).length, cycle.turns.size, cycle.spare().size, cycle.spare_count()]
  Console.print("{owner} {wait} {turn.wait_from(0)} {sizes}")
}
END
expect_last_line every_call '2 1 1 [8, 3, 5, 13]'

# If a program with every call needs none of the package's proofs, nor does one with fewer calls.
grep -q '^claims: [0-9]*, not proved here' "$projects/every_call.log" || {
  echo "every_call: its release proved the package's claims again"
  exit 1
}

# A program whose own claims rest on the package's proves those again. Inside the package, the
# prover infers that a lemma's arguments fit in code's types. A caller's release may not, so each
# lemma that it can reach has to say so in a `require`.
stet prove --thorough -v > "$projects/proofs.log" 2>&1 || { cat "$projects/proofs.log"; exit 1; }
grep ': proved, for values that code can hold' "$projects/proofs.log" |
while IFS=: read -r file line _; do
  lemma=$(head -n "$line" "$file" | sed -n 's/.*proof fn \([a-z_]*\).*/\1/p' | tail -n 1)
  case $file:$lemma in
    # No caller reaches these.
    proved.stet:* | proofs/proved.stet:* | proofs/bases.stet:chosen_in_any_order) ;;
    # It bounds its length, and is only listed for the slots below that.
    proofs/run.stet:runs_add_up) ;;
    *) echo "$file:$line: $lemma needs a require that bounds its arguments"; exit 1 ;;
  esac
done

# The program plans 4, 8, makes one call in a function that has a claim, and prints the length.
check_claim() {
  release "$1_claim" <<END
import local/turns

fn adjust(edit cycle: turns.Cycle, number: Int) {
  claim $3

  $2
}

fn main() {
  var cycle = turns.plan([4, 8])
  adjust(edit cycle, 1)
  Console.print("{cycle.length}")
}
END
  expect_last_line "$1_claim" "$4"
}

check_claim leave 'cycle.leave(number)' 'cycle.turn_of(number) is none' 4
check_claim change 'cycle.change_gap(number, 16, 0)' \
  'if succeeds { cycle.turn_of(number) is some(turn) and turn.period <= 16 }' 16
check_claim move '_ = cycle.move(number, 1, 0)' 'cycle.length == old cycle.length' 8
check_claim admit '_ = cycle.admit(max(number, 32))' 'cycle.length >= old cycle.length' 32
check_claim spare 'if cycle.spare_count() > number { _ = cycle.admit(32) }' \
  'cycle.spare_count() <= cycle.length' 32
check_claim plan 'cycle = turns.plan([number])' 'if succeeds { cycle.turns.size == 1 }' 1
