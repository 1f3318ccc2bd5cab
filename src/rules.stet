// The rules that every change has to follow, whichever mutation makes it. Nothing is saved if one
// is broken.
//
// A rule is there to check the code, so it writes out 48h, 12h, 2 and 500. If it used the code's
// constants, a slip in one would change the rule to match.
part of state

pub State is saved_state.Stored {
  keeps_members = true
  keeps_jobs = true
  staff_role = Role.staff.rank()  // The lowest rank for an export that takes `Staff`.

  // This is here for its claim. It sees a new look before that's saved, so dropping one by its
  // lights would give the street a free look.
  fn add_to_change(_before: State, edit after: State, edit tx: saved_state.Tx) {
    claim identical(after, old after) and identical(tx, old tx)
  }

  fn rules(before: State, after: State, edit tx: saved_state.Tx) {
    claim is_refused_or_untouched(old tx, tx)

    // A new table won't compile until it's listed here.
    State {
      names: _,
      tallies: _,
      streets: _,
      households: _,
      residents: _,
      puzzles,
      tangles: _,
      hands: _,
      evenings,
      messages: _,
      organizer_knocks: _,
      household_knocks: _,
    } = after

    name_rule(before.names, after.names, edit tx)
    street_rules(before, after, edit tx)
    household_rules(before, after, edit tx)
    message_rules(before, after, edit tx)
    deal_rules(before, after, edit tx)
    house_rules(before, after, edit tx)
    switch_rules(before, after, edit tx)
    ending_rules(before, after, edit tx)
    sitting_out_rules(before, after, edit tx)
    knock_rules(before, after, edit tx)
    look_rules(before, after, edit tx)
    look_wait_rules(before, after, edit tx)
    size_rules(before, after, edit tx)

    // These four reach the secret wiring, which no helper may (main.stet). That's why the rules on
    // the target, and on what a look shows, aren't in the groups below.
    wiring_is_fixed = after.tangles.keeps_all(before.tangles, id => not after.streets.has(id))
    kept_wiring_is_fixed = tx.keeps_rule("the wiring never changes", wiring_is_fixed)
    proved require kept_wiring_is_fixed

    has_answer = puzzles.all_changes(before.puzzles, (key, previous, latest) => {
      if previous is not none { return true }
      puzzle = latest else return true
      after.tangles.read(key.0, key.1) is some(tangle) and is_fair(puzzle, tangle)
    })

    kept_has_answer = tx.keeps_rule(
      "the target can be made with the switches dealt, which only reach other houses",
      has_answer,
    )
    proved require kept_has_answer

    allows_for_fixed = puzzles.all_changes(
      before.puzzles,
      ((street_id, number), previous, latest) => {
        (some(earlier), some(puzzle)) = (previous, latest) else return true
        if not has_new_sitter(earlier, puzzle) { return puzzle.target == earlier.target }
        tangle = before.tangles.read(street_id, number) else return false
        left = before.switches(street_id, number, puzzle)
        puzzle.target
          == lights.lit_by(tangle.wiring, lights.with_fixed(tangle.answer, puzzle.fixed(), left))
      },
    )

    kept_allows_for_fixed = tx.keeps_rule(
      "a target only changes when a household sits out, to one that the rest can make",
      allows_for_fixed,
    )
    proved require kept_allows_for_fixed

    is_truthful = evenings.all_changes(before.evenings, ((street_id, _), _, latest) => {
      evening = latest else return true
      puzzle = before.puzzles.get((street_id, evening.puzzle)) else return false
      tangle = before.tangles.read(street_id, evening.puzzle) else return false
      evening.look.switches == before.switches(street_id, evening.puzzle, puzzle)
        and evening.look.lit == lights.lit_by(tangle.wiring, evening.look.switches)
    })

    kept_is_truthful = tx.keeps_rule("a look shows what the households' switches make", is_truthful)
    proved require kept_is_truthful
  }
}

// A rule can do nothing else to a change, such as have it rolled back.
spec fn is_refused_or_untouched(before: saved_state.Tx, after: saved_state.Tx) -> Bool {
  after.broken_rule is not none or identical(after, before)
}

// ## People

// This is the one rule that's guarded and not proved, so it's given nothing but the names.
pub fn name_rule(
  before: store.Table<Text, UserName>,
  after: store.Table<Text, UserName>,
  edit tx: saved_state.Tx,
) {
  claim is_refused_or_untouched(old tx, tx)

  only_own_name = after.all_changes(before, (member_id, _, _) => member_id == tx.user_id)
  tx.guard_rule(
    "only staff can set someone else's name",
    only_own_name or tx.role >= Role.staff.rank(),
  )
}

fn street_rules(before: State, after: State, edit tx: saved_state.Tx) {
  claim is_refused_or_untouched(old tx, tx)

  State { streets, .. } = after

  only_organizer = streets.all_changes(before.streets, (street_id, previous, street) => {
    if (previous else street)?.organizer_id == tx.user_id { return true }
    (some(earlier), some(taken)) = (previous, street) else return false
    taken == Street { ..earlier, organizer_id: tx.user_id, invitation: taken.invitation }
      and before.residents.has((street_id, tx.user_id))
      and before.is_organizer_missing(tx.members, street_id, tx.now)
  })

  kept_only_organizer = tx.keeps_rule(
    "only its organizer can start, change or delete a street, but a resident can replace a missing one",
    only_organizer,
  )
  proved require kept_only_organizer

  has_heir = streets.all_changes(before.streets, (_, previous, latest) => {
    (some(handed), some(street)) = (previous, latest) else return true
    street.organizer_id == handed.organizer_id
      or street.organizer_id == tx.user_id
      or can_sign_in(tx.members, street.organizer_id)
  })

  kept_has_heir = tx.keeps_rule("a street is only handed to someone who can sign in", has_heir)
  proved require kept_has_heir

  remembers_zone = streets.all_changes(before.streets, (_, previous, latest) => {
    (some(earlier), some(street)) = (previous, latest) else return true
    street.starting_zone() == earlier.starting_zone()
      and (street.zone == earlier.zone or nights.is_zone(street.zone))
  })

  kept_remembers_zone = tx.keeps_rule(
    "a street only changes to a real time zone, and remembers the one that it was started in",
    remembers_zone,
  )
  proved require kept_remembers_zone
}

fn State.is_organizer(self, street_id: Str, user_id: Str) -> Bool {
  @streets.get(street_id)?.organizer_id == user_id
}

fn household_rules(before: State, after: State, edit tx: saved_state.Tx) {
  claim is_refused_or_untouched(old tx, tx)

  State { households, residents, .. } = after

  by_choice = residents.all_changes(before.residents, ((_, user_id), _, resident) => {
    resident is none or user_id == tx.user_id
  })

  kept_by_choice = tx.keeps_rule("nobody is moved into a household by someone else", by_choice)
  proved require kept_by_choice

  // A housemate may remove someone, and the organizer only a whole household.
  by_own_house = residents.all_changes(before.residents, ((street_id, _), previous, _) => {
    resident = previous else return true
    before.household_of(street_id, tx.user_id) == resident.household_id
      or (before.is_organizer(street_id, tx.user_id)
        and not households.has((street_id, resident.household_id)))
  })

  kept_by_own_house = tx.keeps_rule("nobody is turned out by another household", by_own_house)
  proved require kept_by_own_house

  // Whoever could choose a household's link could join it, and set its switches.
  only_own_house = households.all_changes(
    before.households,
    ((street_id, id), previous, latest) => {
      previous is none
        or before.household_of(street_id, tx.user_id) == id
        or (latest is none and before.is_organizer(street_id, tx.user_id))
    },
  )

  kept_only_own_house =
    tx.keeps_rule("only its own people can change a household's name or link", only_own_house)
  proved require kept_only_own_house

  still_playable = residents.all_changes(before.residents, ((street_id, _), previous, _) => {
    resident = previous else return true
    not after.is_stranded(street_id, resident.household_id)
  })

  kept_playable =
    tx.keeps_rule("a household that's in play has someone to set its switches", still_playable)
  proved require kept_playable

  // So a deal, which goes to the street's households, never goes to an empty house.
  starts_lived_in = households.all_changes(before.households, ((street_id, id), previous, _) => {
    previous is not none or after.household_of(street_id, tx.user_id) == id
  })

  goes_when_empty = residents.all_changes(before.residents, ((street_id, _), previous, _) => {
    resident = previous else return true
    not households.has((street_id, resident.household_id))
      or not after.people_in(street_id, resident.household_id).is_empty()
  })

  kept_lived_in =
    tx.keeps_rule("someone lives in every household", starts_lived_in and goes_when_empty)
  proved require kept_lived_in
}

// Whether a household is in play, and nobody is left to set its switches.
fn State.is_stranded(self, street_id: Str, household_id: Str) -> Bool {
  @running_puzzle(street_id)?.is_in_play(household_id) == true
    and @people_in(street_id, household_id).is_empty()
}

fn message_rules(before: State, after: State, edit tx: saved_state.Tx) {
  claim is_refused_or_untouched(old tx, tx)

  State { messages, .. } = after

  in_own_name = messages.all_changes(before.messages, (_, _, message) => {
    message is none or message?.author_id == tx.user_id
  })

  kept_in_own_name = tx.keeps_rule("nobody can put words in a neighbor's mouth", in_own_name)
  proved require kept_in_own_name

  stays_said = messages.all_changes(before.messages, ((street_id, _), previous, _) => {
    message = previous else return true
    message.author_id == tx.user_id or before.is_organizer(street_id, tx.user_id)
  })

  kept_stays_said =
    tx.keeps_rule("only its author or the organizer can remove a message", stays_said)
  proved require kept_stays_said
}

// ## Puzzles

fn deal_rules(before: State, after: State, edit tx: saved_state.Tx) {
  claim is_refused_or_untouched(old tx, tx)

  State { households, puzzles, .. } = after

  only_organizer = puzzles.all_changes(before.puzzles, ((street_id, _), previous, latest) => {
    previous?.outcome == latest?.outcome or before.is_organizer(street_id, tx.user_id)
  })

  kept_dealer = tx.keeps_rule("only the organizer can deal a puzzle or end it", only_organizer)
  proved require kept_dealer

  starts_fresh = puzzles.all_changes(before.puzzles, ((street_id, number), previous, latest) => {
    if previous is not none { return true }
    latest?.outcome is some(:running)
      and number == before.latest_puzzle(street_id) + 1
      and before.running_puzzle(street_id) is none
  })

  kept_starts_fresh =
    tx.keeps_rule("a puzzle starts out running, once the last one is over", starts_fresh)
  proved require kept_starts_fresh

  // A household that had two houses could only set the first one's switches.
  has_own_houses = puzzles.all_changes(before.puzzles, ((street_id, _), previous, latest) => {
    if previous is not none { return true }
    puzzle = latest else return true
    are_different_households(puzzle.lots)
      and puzzle.lots.all(lot => households.has((street_id, lot.household_id)))
  })

  kept_has_own_houses = tx.keeps_rule(
    "each house is dealt to a different one of the street's households",
    has_own_houses,
  )
  proved require kept_has_own_houses

  has_players = puzzles.all_changes(before.puzzles, ((street_id, _), previous, latest) => {
    if previous is not none { return true }
    puzzle = latest else return true
    puzzle.lots.all(lot => not after.is_locked_out(tx.members, street_id, lot.household_id))
  })

  kept_has_players =
    tx.keeps_rule("switches are only dealt to a household where someone can sign in", has_players)
  proved require kept_has_players
}

fn is_fair(puzzle: Puzzle, tangle: Tangle) -> Bool {
  (tangle.answer & ~puzzle.shape.dealt()) == 0
    and lights.lit_by(tangle.wiring, tangle.answer) == puzzle.target
    and lights.only_reaches_neighbors(tangle.wiring)
}

fn house_rules(before: State, after: State, edit tx: saved_state.Tx) {
  claim is_refused_or_untouched(old tx, tx)

  State { households, puzzles, .. } = after

  keeps_houses = puzzles.all_changes(before.puzzles, (_, previous, latest) => {
    (some(earlier), some(puzzle)) = (previous, latest) else return true
    puzzle.shape == earlier.shape
      and every house, lot in earlier.lots { puzzle.lots[house].household_id == lot.household_id }
  })

  kept_keeps_houses = tx.keeps_rule("a puzzle keeps its houses", keeps_houses)
  proved require kept_keeps_houses

  // Until a household leaves, its house is shown with the household's own name.
  named_at_parting = puzzles.all_changes(before.puzzles, ((street_id, _), previous, latest) => {
    (some(earlier), some(puzzle)) = (previous, latest) else return true
    every house, lot in puzzle.lots {
      home = (street_id, lot.household_id)
      lot.name == earlier.lots.get(house)?.name
        or (not households.has(home) and lot.name == before.households.get(home)?.name)
    }
  })

  kept_named_at_parting =
    tx.keeps_rule("a house only takes its household's name, as that leaves", named_at_parting)
  proved require kept_named_at_parting
}

fn switch_rules(before: State, after: State, edit tx: saved_state.Tx) {
  claim is_refused_or_untouched(old tx, tx)

  State { streets, puzzles, hands, .. } = after

  only_own_switches = hands.all_changes(before.hands, ((street_id, _, household_id), _, hand) => {
    (hand is none and not streets.has(street_id))
      or before.residents.get((street_id, tx.user_id))?.household_id == household_id
  })

  kept_only_own_switches = tx.keeps_rule("only a switch's household can set it", only_own_switches)
  proved require kept_only_own_switches

  stay_as_left = hands.all_changes(before.hands, ((street_id, number, household_id), _, _) => {
    puzzles.get((street_id, number))?.sits_out(household_id) != true
  })

  kept_stay_as_left =
    tx.keeps_rule("nobody can set the switches of a household that sits out", stay_as_left)
  proved require kept_stay_as_left
}

fn ending_rules(before: State, after: State, edit tx: saved_state.Tx) {
  claim is_refused_or_untouched(old tx, tx)

  State { streets, puzzles, evenings, .. } = after

  stays_over = puzzles.all_changes(before.puzzles, ((street_id, _), previous, latest) => {
    earlier = previous else return true
    if latest is none { not streets.has(street_id) } else { earlier.outcome is :running }
  })

  kept_stays_over = tx.keeps_rule(
    "a puzzle never changes once it's over, and only goes with its street",
    stays_over,
  )
  proved require kept_stays_over

  target_solves = evenings.all_changes(before.evenings, ((street_id, _), _, latest) => {
    evening = latest else return true
    puzzle = puzzles.get((street_id, evening.puzzle)) else return false
    evening.look.lit != puzzle.target or puzzle.outcome is :solved
  })

  kept_target_solves = tx.keeps_rule("a look at the target solves the puzzle", target_solves)
  proved require kept_target_solves

  was_seen = puzzles.all_changes(before.puzzles, ((street_id, number), _, latest) => {
    puzzle = latest else return true
    if puzzle.outcome is not :solved { return true }
    street = before.streets.get(street_id) else return false
    tonight = (street_id, nights.evening_at(tx.now, street.zone))
    evening = evenings.get(tonight) else return false
    not before.evenings.has(tonight)
      and evening.puzzle == number
      and evening.look.lit == puzzle.target
  })

  kept_was_seen = tx.keeps_rule("only a new look at the target solves a puzzle", was_seen)
  proved require kept_was_seen
}

// ## Playing on without someone

fn sitting_out_rules(before: State, after: State, edit tx: saved_state.Tx) {
  claim is_refused_or_untouched(old tx, tx)

  State { puzzles, .. } = after

  by_choice = puzzles.all_changes(before.puzzles, ((street_id, _), previous, latest) => {
    puzzle = latest else return true
    earlier = previous else return puzzle.lots.all(lot => not lot.is_sitting_out)
    before.allows_sitters(tx, street_id, earlier, puzzle)
  })

  kept_by_choice = tx.keeps_rule(
    "a household only sits out by its own choice or while it's missing, and for good",
    by_choice,
  )
  proved require kept_by_choice

  leaves_two = puzzles.all_changes(before.puzzles, (_, previous, latest) => {
    (some(earlier), some(puzzle)) = (previous, latest) else return true
    not has_new_sitter(earlier, puzzle) or puzzle.count_in_play() >= 2
  })

  kept_leaves_two = tx.keeps_rule("two households are left in play", leaves_two)
  proved require kept_leaves_two
}

// Whether each house is as it was, or has been sat out by someone who may do that.
fn State.allows_sitters(
  self,
  tx: saved_state.Tx,
  street_id: Str,
  earlier: Puzzle,
  puzzle: Puzzle,
) -> Bool {
  for house, lot in puzzle.lots {
    if lot.is_sitting_out == earlier.lots.get(house)?.is_sitting_out { continue }
    is_own = @household_of(street_id, tx.user_id) == lot.household_id
    is_missing = @is_organizer(street_id, tx.user_id)
      and @is_household_missing(tx.members, street_id, lot.household_id, tx.now)
    if not (lot.is_sitting_out and (is_own or is_missing)) { return false }
  }

  true
}

fn has_new_sitter(earlier: Puzzle, puzzle: Puzzle) -> Bool {
  any house, lot in puzzle.lots {
    lot.is_sitting_out and earlier.lots.get(house)?.is_sitting_out != true
  }
}

// An old knock makes someone missing, so these keep one from being backdated, reopened or dropped.
fn knock_rules(before: State, after: State, edit tx: saved_state.Tx) {
  claim is_refused_or_untouched(old tx, tx)

  State { streets, households, messages, organizer_knocks, household_knocks, .. } = after

  // The repair at a start has no caller, so there a saved message stands for its author's answer.
  has_no_caller = tx.user_id == ""

  for_organizer = organizer_knocks.all_changes(
    before.organizer_knocks,
    (street_id, previous, latest) => {
      knock = latest else return not streets.has(street_id)
      if knock.is_answered {
        return previous?.at == knock.at
          and (before.is_organizer(street_id, tx.user_id)
            or after.is_organizer(street_id, tx.user_id)
            or (has_no_caller and repairs.has_organizer_written_back(before, street_id)))
      }

      before.residents.has((street_id, tx.user_id))
        and not before.is_organizer(street_id, tx.user_id)
        and before.open_organizer_knock(street_id) is none
        and is_on_time(knock, previous, tx.now)
    },
  )

  kept_for_organizer = tx.keeps_rule(
    "a resident knocks for the organizer in good time, and only the organizer answers",
    for_organizer,
  )
  proved require kept_for_organizer

  for_household = household_knocks.all_changes(
    before.household_knocks,
    ((street_id, id), previous, latest) => {
      last = latest else return not households.has((street_id, id))
      is_own = before.household_of(street_id, tx.user_id) == id
      if last.knock.is_answered {
        return previous?.knock.at == last.knock.at
          and (is_own
            or (has_no_caller and repairs.has_household_written_back(before, street_id, id)))
      }

      before.is_organizer(street_id, tx.user_id)
        and not is_own
        and before.open_household_knock(street_id, id) is none
        and after.open_household_knock(street_id, id) is not none
        and is_on_time(last.knock, previous?.knock, tx.now)
    },
  )

  kept_for_household = tx.keeps_rule(
    "the organizer knocks for another household in good time, and only it answers",
    for_household,
  )
  proved require kept_for_household

  starts_afresh = streets.all_changes(before.streets, (street_id, previous, latest) => {
    (some(handed), some(street)) = (previous, latest) else return true
    street.organizer_id == handed.organizer_id or after.open_organizer_knock(street_id) is none
  })

  kept_starts_afresh = tx.keeps_rule("a new organizer doesn't inherit a knock", starts_afresh)
  proved require kept_starts_afresh

  writing_answers = messages.all_changes(before.messages, ((street_id, _), _, latest) => {
    message = latest else return true
    not after.has_knock_for(street_id, message.author_id)
  })

  kept_writing_answers =
    tx.keeps_rule("writing to the street answers every knock for the author", writing_answers)
  proved require kept_writing_answers

  // A household also goes when its last person moves out, which isn't an answer.
  removal_answers = households.all_changes(before.households, ((street_id, id), _, latest) => {
    latest is not none
      or before.household_of(street_id, tx.user_id) == id
      or after.open_organizer_knock(street_id) is none
  })

  kept_removal_answers =
    tx.keeps_rule("removing a household answers the knock for the organizer", removal_answers)
  proved require kept_removal_answers
}

fn State.has_knock_for(self, street_id: Str, user_id: Str) -> Bool {
  (@is_organizer(street_id, user_id) and @open_organizer_knock(street_id) is not none)
    or (@household_of(street_id, user_id) is some(id)
      and @open_household_knock(street_id, id) is not none)
}

fn is_on_time(knock: Knock, last: Knock?, now: Moment) -> Bool {
  knock.at == now and (last is none or (last is some(earlier) and earlier.at + 48h <= now))
}

// ## Looks

fn look_rules(before: State, after: State, edit tx: saved_state.Tx) {
  claim is_refused_or_untouched(old tx, tx)

  State { streets, evenings, .. } = after

  only_tonight = evenings.all_changes(before.evenings, ((street_id, date), previous, latest) => {
    if previous is not none { return latest is none and not streets.has(street_id) }
    street = before.streets.get(street_id) else return false
    street.organizer_id == tx.user_id and date == nights.evening_at(tx.now, street.zone)
  })

  kept_only_tonight = tx.keeps_rule(
    "a street gets one look each evening, from its organizer, and it's never changed",
    only_tonight,
  )
  proved require kept_only_tonight

  while_running = evenings.all_changes(before.evenings, ((street_id, _), _, latest) => {
    evening = latest else return true
    before.puzzles.get((street_id, evening.puzzle))?.outcome is some(:running)
  })

  kept_while_running = tx.keeps_rule("there's no look at a puzzle that's over", while_running)
  proved require kept_while_running
}

fn look_wait_rules(before: State, after: State, edit tx: saved_state.Tx) {
  claim is_refused_or_untouched(old tx, tx)

  State { evenings, .. } = after

  in_order = evenings.all_changes(before.evenings, ((street_id, date), _, latest) => {
    latest is none or not before.has_looked(street_id, date)
  })

  kept_in_order = tx.keeps_rule("a look is later than all of the street's others", in_order)
  proved require kept_in_order

  // has_waited, below, covers this too, but it asks must_wait just as a reveal does. So it would
  // share a mistake there, and this wouldn't.
  is_spaced = evenings.all_changes(before.evenings, ((street_id, _), _, latest) => {
    if latest is none { return true }
    last = before.last_evening(street_id) else return true
    made = before.evenings.get((street_id, last))?.timing else return true
    made.at + 12h <= tx.now
  })

  kept_is_spaced = tx.keeps_rule("a look is at least 12 hours after the last", is_spaced)
  proved require kept_is_spaced

  // So no two are closer than that, unless an earlier release saved them. That only follows for a
  // change whose rules are proved. skips_proof marks the others, which are the tests' own changes,
  // since main.stet lets no route set it.
  if not tx.skips_proof {
    proved require every street_id: Text {
      if before.has_spaced_looks(street_id) { after.has_spaced_looks(street_id) }
    }
  }

  has_waited = evenings.all_changes(before.evenings, ((street_id, _), _, latest) => {
    evening = latest else return true
    street = before.streets.get(street_id) else return false
    evening.timing == Timing { at: tx.now, zone: street.zone }
      and not before.must_wait(street_id, street, tx.now)
  })

  kept_has_waited = tx.keeps_rule(
    "a look saves its time, and waits for the last one's evening to end on old clocks and new",
    has_waited,
  )
  proved require kept_has_waited
}

// Whether every look that has a saved time is at least 12 hours before all of the later ones.
spec fn State.has_spaced_looks(self, street_id: Str) -> Bool {
  every date: Date, later_date: Date {
    if date < later_date
        and @evenings.row((street_id, date))?.timing is some(first)
        and @evenings.row((street_id, later_date)) is some(later) {
      later.timing is some(second) and first.at + 12h <= second.at
    }
  }
}

// ## The server's memory

fn size_rules(before: State, after: State, edit tx: saved_state.Tx) {
  claim is_refused_or_untouched(old tx, tx)

  only_own_tally = after.tallies.all_changes(before.tallies, (id, _, _) => id == tx.user_id)
  added = after.added_today(tx.user_id, tx.now)
  counted = added - before.added_today(tx.user_id, tx.now)
  is_allowed = counted == 0 or (counted > 0 and added <= 500)
  kept_allowance = tx.keeps_rule(
    "one account adds only so many streets, puzzles and messages in a day",
    only_own_tally and is_allowed and after.open_ended_rows() - before.open_ended_rows() <= counted,
  )
  proved require kept_allowance
}

// The other tables only grow with these, with the accounts, or by a look each evening.
fn State.open_ended_rows(self) -> Int { Int(@streets.size()) + @puzzles.size() + @messages.size() }
