// The parts of Tonight for getting the switches ready for the next look.
import icons { Icon }
import locale
import ../../share/lights { House, Switches }
import ../../share/notebook { Notebook }
import ../../src/fence { CurrentPlan }
import ../../src/puzzles { Puzzle }
import ../../src/streets { Street }
import ../../src/switches
import ./bulbs { SwitchChips }
import ./byline { Byline }
import ./forecast { Forecast }
import ./sit_out_button { SitOutButton }
import ./switch_plates { SwitchPlate }
import ./words

// How someone takes part in the running puzzle.
type Part = plays(House) | sits_out(House) | moved_in_late | only_organizes

fn part_in(puzzle: Puzzle, street: Street) -> Part {
  match puzzle.my_house {
    some(house) if puzzle.houses[house].is_sitting_out => :sits_out(house)
    some(house) => :plays(house)
    none if street.is_organizer => :only_organizes
    none => :moved_in_late
  }
}

// One's own switches, if any, above the forecast.
pub view OwnColumn(street: Street, puzzle: Puzzle, plan: CurrentPlan?) {
  live notebook = Notebook(puzzle.shape, puzzle.looks)
  live on = lights.with_fixed(with_unsaved(street.id, puzzle), puzzle.fixed, puzzle.switches)
  live part = part_in(puzzle, street)

  <div class="stack">
    match @part {
      :plays(house) => <OwnSwitches
        street_id={street.id}
        puzzle={puzzle}
        house={house}
        on={@on}
        plan={plan}
      />
      :sits_out(house) => <FixedSwitches puzzle={puzzle} house={house}/>
      :moved_in_late => <p class="alert">
        "You moved in after this puzzle was dealt. You'll get switches in the next one, and can help with the thinking now."
      </p>
      :only_organizes => {}
    }
    // OwnSwitches has the plan for someone who plays.
    if @part is not :plays(_) and plan is some(proposed) {
      <div class="card"><PlanAuthor plan={proposed}/></div>
    }
    <Forecast notebook={@notebook} on={@on} target={puzzle.target}/>
  </div>
}

// A switch moves as soon as it's pressed, and goes back if that can't be saved.
fn with_unsaved(street_id: Str, puzzle: Puzzle) -> Switches {
  var on = puzzle.switches
  for call in Server.switches.set.pending {
    if call.args.street_id == street_id and call.args.puzzle_number == puzzle.number {
      on = lights.with_switch(on, call.args.switch, call.args.is_on)
    }
  }

  on
}

view FixedSwitches(puzzle: Puzzle, house: House) {
  <div class="card stack own-switches">
    <hgroup>
      <h2>"You're sitting this one out"</h2>
      <p>"You can still help with the thinking, and you'll get new switches in the next puzzle."</p>
    </hgroup>
    <SwitchPlate
      class="large"
      shape={puzzle.shape}
      house={house}
      switches={puzzle.switches}
      fixed={puzzle.fixed}
    />
  </div>
}

view OwnSwitches(street_id: Text, puzzle: Puzzle, house: House, on: Switches, plan: CurrentPlan?) {
  live is_ready = puzzle.houses[house].is_ready

  <div class="card stack own-switches">
    <hgroup>
      <h2>"Your switches"</h2>
      <p>"Each flips a few bulbs on other people's houses."</p>
    </hgroup>
    <div class="row">
      <SwitchPlate
        class="large"
        shape={puzzle.shape}
        house={house}
        switches={on}
        on.set={Server.switches.set(value.switch, value.is_on, street_id, puzzle.number)}
      />
      <button
        class="end"
        aria-pressed={@is_ready}
        on.click={
          await Server.switches.set_ready(
            street_id,
            puzzle.number,
            puzzle.looks.size + 1,
            not @is_ready,
          )
        }
      >
        <Icon name={if @is_ready { icons.circle_check } else { icons.circle }}/>
        "We're ready"
      </button>
    </div>
    if plan is some(proposed) {
      <OwnPartOfPlan street_id={street_id} puzzle={puzzle} house={house} on={on} plan={proposed}/>
    }
    if puzzle.can_spare_one {
      <div class="row">
        <SitOutButton
          class="small ghost end"
          street_id={street_id}
          puzzle_number={puzzle.number}
          name={puzzle.houses[house].name}
          house={house}
        >
          "Sit this puzzle out"
        </SitOutButton>
      </div>
    }
  </div>
}

view OwnPartOfPlan(street_id: Text, puzzle: Puzzle, house: House, on: Switches, plan: CurrentPlan) {
  live to_move = puzzle.shape.hand(house).filter(switch => lights.has(on ^ plan.switches, switch))

  fn follow() {
    for switch in @to_move {
      Server.switches.set(switch, lights.has(plan.switches, switch), street_id, puzzle.number)
    }
  }

  <div class="row plan" role="status">
    <PlanAuthor plan={plan}/>
    if @to_move.is_empty() {
      <p class="success">"Your switches follow {plan.author.name}'s plan."</p>
    } else {
      moves = @to_move.map(switch => words.switch_position(switch, plan.switches))
      <p>"{plan.author.name}'s plan has {locale.list(moves)}."</p>
      <button class="end" on.click={follow()}>"Follow the plan"</button>
    }
  </div>
}

view PlanAuthor(plan: CurrentPlan) {
  <p class="plan-author muted">"The plan is by " <Byline author={plan.author}/></p>
}

pub view EveryonesSwitches(puzzle: Puzzle, plan: CurrentPlan?) {
  live sitting_out =
    puzzle.houses.filter(house => house.is_sitting_out).map(house => copy house.name)
  live in_play = puzzle.houses.count(house => not house.is_sitting_out)

  <div class="card stack everyone">
    <hgroup>
      <h2>"Up and down the street"</h2>
      <p>"{puzzle.houses.count(house => house.is_ready)} of {@in_play} households ready"</p>
    </hgroup>
    <ul class="list">
      for house, shown in puzzle.houses key house {
        <li>
          <b class="letter">{words.house_letter(house)}</b>
          <div>
            {shown.name}
            if plan is some(proposed)
                and ((puzzle.switches ^ proposed.switches) & lights.switches_at(house)) != 0 {
              <small class="off-plan">"Off the plan"</small>
            }
          </div>
          <SwitchChips shape={puzzle.shape} on={puzzle.switches & lights.switches_at(house)}/>
          <span class="status" class.success={shown.is_ready}>
            if shown.is_sitting_out {
              "Sitting out"
            } else if shown.is_ready {
              "Ready"
            } else {
              "Deciding"
            }
          </span>
        </li>
      }
    </ul>
    if not @sitting_out.is_empty() {
      <p class="muted allowance" role="status">
        "The target allows for {locale.list(@sitting_out)} sitting out. It takes a new look to solve the puzzle, even if a past one matches."
      </p>
    }
  </div>
}
