// Which knocks are open, and who is missing because of one or because they can't sign in.
part of state

const time_to_answer = 48h
const knock_gap = 48h

// If it's still open at this time, whoever it's for is missing.
pub fn Knock.runs_out(self) -> Moment { @at + time_to_answer }

pub fn Knock.has_run_out(self, now: Moment) -> Bool { now >= @runs_out() }

// However soon this one is answered, the same door can't be knocked on again before this time.
pub fn Knock.next_allowed(self) -> Moment { @at + knock_gap }

// ## Open knocks

pub fn State.open_organizer_knock(self, street_id: Str) -> Knock? {
  knock = try @organizer_knocks.get(street_id)
  if knock.is_answered { none } else { knock }
}

pub fn State.open_household_knock(self, street_id: Str, household_id: Str) -> Knock? {
  last = try @household_knocks.get((street_id, household_id))
  puzzle = try @puzzles.get((street_id, last.puzzle))
  is_open =
    not last.knock.is_answered and puzzle.outcome is :running and puzzle.is_in_play(household_id)
  if is_open { last.knock } else { none }
}

pub fn State.answer_organizer_knock(edit self, street_id: Str) {
  knock = @open_organizer_knock(street_id) else return
  @organizer_knocks.put(street_id, Knock { ..knock, is_answered: true })
}

// Whether this street's organizer has no open knock, and nothing else about a knock has changed.
pub spec fn State.has_answered_organizer_knock(self, before: State, street_id: Str) -> Bool {
  @organizer_knocks.differs_only_at(before.organizer_knocks, street_id)
    and @organizer_knocks.row(street_id)?.at == before.organizer_knocks.row(street_id)?.at
    and @organizer_knocks.row(street_id)?.is_answered != false
}

pub fn State.answer_household_knock(edit self, street_id: Str, household_id: Str) {
  if @open_household_knock(street_id, household_id) is none { return }
  _ = @household_knocks.update((street_id, household_id), last => { last.knock.is_answered = true })
}

// ## Who is missing

pub fn can_sign_in(accounts: Members, user_id: Str) -> Bool {
  accounts.get(user_id) is some(account) and not account.disabled
}

// Whether nobody who lives in a household can sign in.
pub fn State.is_locked_out(self, accounts: Members, street_id: Str, household_id: Str) -> Bool {
  claim result != any user_id: Text {
    @lives_in(street_id, user_id, household_id) and can_sign_in(accounts, user_id)
  }

  not @people_in(street_id, household_id).any(user_id => can_sign_in(accounts, user_id))
}

pub fn State.is_organizer_missing(self, accounts: Members, street_id: Str, now: Moment) -> Bool {
  claim result
    == (@streets.row(street_id) is some(street)
      and (not can_sign_in(accounts, street.organizer_id)
        or (@organizer_knocks.row(street_id) is some(knock)
          and not knock.is_answered
          and now >= knock.at + 48h)))

  street = @streets.get(street_id) else return false
  @open_organizer_knock(street_id)?.has_run_out(now) == true
    or not can_sign_in(accounts, street.organizer_id)
}

pub fn State.is_household_missing(
  self,
  accounts: Members,
  street_id: Str,
  household_id: Str,
  now: Moment,
) -> Bool {
  // Nobody who can sign in is missing until they've left a knock unanswered for 48 hours.
  claim if result and not @is_locked_out(accounts, street_id, household_id) {
    @household_knocks.row((street_id, household_id)) is some(last)
      and not last.knock.is_answered
      and now >= last.knock.at + 48h
      and @puzzles.row((street_id, last.puzzle))?.outcome is some(:running)
  }

  @open_household_knock(street_id, household_id)?.has_run_out(now) == true
    or @is_locked_out(accounts, street_id, household_id)
}
