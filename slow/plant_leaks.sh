#!/bin/sh
# Plants ways to the secret wiring in a copy of the project, one at a time, and fails unless the
# gate catches each for the right reason. Run it after changing what guards the wiring.
project=$(cd "$(dirname "$0")/.." && pwd)
copy=$(mktemp -d) || exit
trap 'rm -rf "$copy"' EXIT
status=0

start_afresh() {
  rm -rf "${copy:?}"/*
  for part in package.stet proofs saved share site src; do cp -R "$project/$part" "$copy"; done
}

# plant FILE LINE: adds its input after LINE, which is an address for sed.
plant() {
  cat >"$copy/planted"
  sed "$2r $copy/planted" "$copy/$1" >"$copy/edited"
  if cmp -s "$copy/$1" "$copy/edited"; then echo "$1 has no line $2"; exit 1; fi
  mv "$copy/edited" "$copy/$1"
}

# expect_caught NAME WORDS: the gate has to fail, with a line of WORDS in what it prints.
expect_caught() {
  if (cd "$copy" && stet prove --thorough && stet test --thorough src/secrecy.tests) >"$copy/log" 2>&1; then
    echo "MISSED  $1"; status=1
  elif grep -qF "$2" "$copy/log"; then
    echo "caught  $1"
  else
    echo "FAILED for another reason: $1"; cat "$copy/log"; status=1
  fi
  start_afresh
}

start_afresh

## Calling an export that can reach a wiring

plant src/evenings.stet '$' <<'E'
export mutation peek(user: User, edit db: State, edit tx: Tx, street_id: Text, seen: Seen<Setup>) {
  reveal_tonight(user, edit db, edit tx, street_id, seen)
  fail calls.invalid("{db.evenings_of(street_id, seen.value.puzzle).last()?.1.lit else 0}")
}
E
expect_caught "a mutation reveals, and then refuses with the lights" "/_calls/evenings/peek"

plant src/puzzles.stet '$' <<'E'
export query pretend(user: User, db: State, now: Now, street_id: Text, number: Int) -> Wiring? {
  var scratch = copy db
  _ = scratch.puzzles.update((street_id, number), puzzle => { puzzle.outcome = :given_up })
  numbered(user, scratch, now, street_id, number).wiring
}
E
expect_caught "a query gives up on a copy, and returns the wiring" "/_calls/puzzles/pretend"

plant src/puzzles.stet '/db.puzzles.put((street_id, number), puzzle)/' <<'E'
  if number == 3 {
    fail calls.invalid("{numbered(user, db, Moment.epoch(), street_id, number).wiring else []}")
  }
E
expect_caught "giving up refuses with the wiring" "never uses Viewer.finished_wiring"

## Seeing a new target before it's saved

plant src/sitting_out.stet '$' <<'E'
export mutation preview(user: User, edit db: State, edit tx: Tx, street_id: Text, house: House) {
  sit_out(user, edit db, edit tx, street_id, 1, house)
  fail calls.invalid("{db.puzzles.get((street_id, 1))?.target else 0}")
}
E
expect_caught "a mutation sits out, and then refuses with the target" "/_calls/sitting_out/preview"

plant src/sitting_out.stet '/^  move_target(edit db/' <<'E'
  if db.puzzles.get((street_id, puzzle_number))?.target == 0b111 { fail calls.invalid("Too easy.") }
E
# This breaks two claims, and the prover may name either.
expect_caught "sitting out refuses some targets" 'move_target never called
`not is_allowed` when `not succeeds`'

plant src/knocks.stet '/^import ..puzzles/' <<'E'
import ./sitting_out
E
plant src/knocks.stet '$' <<'E'
export query what_if(user: User, db: State, street_id: Text) -> u64 {
  _ = access.viewer(db, user, street_id)
  var scratch = copy db, puzzle = puzzles.still_running(db, street_id, 1)
  puzzle.lots[0].is_sitting_out = true
  sitting_out.move_target(edit scratch, street_id, 1, puzzle)
  scratch.puzzles.get((street_id, 1))?.target else 0
}
E
expect_caught "a query moves the target on a copy" "never uses move_target"

## Refusing a look by its lights

plant src/rules.stet '/proved require kept_is_truthful/' <<'E'
    is_even = evenings.all_changes(before.evenings, (_, _, latest) => {
      evening = latest else return true
      evening.puzzle != 3 or evening.look.lit.count_ones() % 2 == 0
    })
    tx.guard_rule("a third puzzle's looks are even", is_even)
E
expect_caught "a guard refuses odd lights" "never uses Tx.guard_rule"

plant src/rules.stet '/proved require kept_in_order/' <<'E'
  is_lit = evenings.all_changes(before.evenings, (_, _, latest) => latest?.look.lit != 0b111)
  kept_lit = tx.keeps_rule("some lights are unlucky", is_lit)
  proved require kept_lit
E
expect_caught "a rule that's meant to be proved refuses some lights" "proved require kept_lit"

plant src/rules.stet '/keeps_jobs = true/' <<'E'
  fn invariants(before: State, after: State, edit checks: saved_state.Checks) {
    is_lit = after.evenings.all_new_values(before.evenings, row => row.look.lit, lit => lit != 7)
    checks.guard_rule("some lights are unlucky", is_lit)
  }
E
expect_caught "an invariant refuses some lights" "never uses Checks.guard_rule"

plant src/rules.stet '/proved require kept_is_truthful/' <<'E'
    if not evenings.all_changes(before.evenings, (_, _, latest) => latest?.look.lit != 0b111) {
      tx.rollback()
    }
E
expect_caught "the rules roll back some lights" "is_refused_or_untouched"

plant src/rules.stet '/claim identical(after, old after)/' <<'E'
    for (key, evening) in after.evenings.all().to_list() {
      if evening.look.lit == 0b111 { after.evenings.remove(key) }
    }
E
line=$(sed -n '/claim identical(after, old after)/=' "$copy/src/rules.stet")
expect_caught "some lights are dropped just before the rules" "src/rules.stet:$line: this claim is false"

plant src/rules.stet '/proved require kept_is_truthful/' <<'E'
    is_even = evenings.all_changes(before.evenings, (_, _, latest) => {
      evening = latest else return true
      evening.puzzle != 7 or evening.look.lit.count_ones() % 2 == 0
    })
    if not is_even { panic("a seventh puzzle's looks are even") }
E
expect_caught "the rules panic at odd lights" "no look that's due is refused or panics"

## Comparing a saved wiring

plant src/puzzles.stet '$' <<'E'
pub data Guess { wiring: Wiring, answer: Switches }
export query is_right(user: User, db: State, street_id: Text, number: Int, guess: Guess) -> Bool {
  _ = access.viewer(db, user, street_id)
  tangle = dealing.Tangle { wiring: guess.wiring, answer: guess.answer }
  db.tangles.get((street_id, number)) == Private(street_id, tangle)
}
E
expect_caught "a query tests a guess at a row" "has no \`get\`"

plant src/streets.stet '$' <<'E'
export query is_repeat(user: User, db: State, id: Text) -> Bool {
  _ = access.viewer(db, user, id)
  db.tangles.rows.get((id, 1)) == db.tangles.rows.get((id, 2))
}
E
expect_caught "a query compares two rows" "private-field"

plant src/streets.stet '$' <<'E'
export query is_same_answer(user: User, db: State, id: Text, answer: u64) -> Bool {
  _ = access.viewer(db, user, id)
  db.tangles.read(id, 1)?.answer == answer
}
E
expect_caught "a query tests a guess at an answer" "never uses private_rows.read_as"

plant src/tangles.stet '$' <<'E'
pub fn Tangles.is_guessed(self, street_id: Str, wiring: List<u64>, answer: u64) -> Bool {
  @rows.get((street_id, 1)) == Private(street_id, Tangle { wiring, answer })
}
E
plant src/streets.stet '$' <<'E'
export query is_right(_user: User, db: State, id: Text, wiring: List<u64>, answer: u64) -> Bool {
  db.tangles.is_guessed(id, wiring, answer)
}
E
expect_caught "a helper beside the rows tests a guess" "never uses Private.new"

plant src/streets.stet '$' <<'E'
export query has_none(_user: User, db: State) -> Bool {
  State {}.tangles.keeps_all(db.tangles, _ => false)
}
E
expect_caught "a query borrows the rules' comparison" "never uses Tangles.keeps_all"

exit $status
