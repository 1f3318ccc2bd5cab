// Drawn steps in and around Tom's planner, beside a plain model of which switches it has on.
import test_tabs { BrowserTab }
import server/scenarios { move_clock, wait }
import ../../share/lights { Switches }
import ../../share/notation { on }
import ../helpers/lane { Lane, dealt_lane }
import ../main { play }

with scenarios, test_tabs

// House C's switches stay off, so that no look solves the puzzle.
table Lever | label: Str  | bit: Switches {
  a1        | "Switch A1" | on("A1")
  a2        | "Switch A2" | on("A2")
  b1        | "Switch B1" | on("B1")
  b2        | "Switch B2" | on("B2")
}

type Return = reload | link | back

// Giving a reason matters, since the page puts a form's text back by itself, and any switches too.
type Step = sketch(Lever) | set_real(Lever) | give_reason | look | deal | come_back(Return)

// A street's sign-ins last for 30 looks.
type Steps = List<Step> where it.size <= 25

data Model { real: Switches = 0, shown: Switches = 0, has_sketched: Bool = false }

fn Model.after(self, step: Step) -> Model {
  match step {
    :sketch(lever) => Model { ..self, shown: @shown ^ lever.bit, has_sketched: true }
    :set_real(lever) => Model { ..self, real: @real ^ lever.bit }
    :give_reason => self
    :look => Model { real: @real, shown: @real }
    :deal => Model {}
    :come_back(_) => if @has_sketched { self } else { Model { ..self, shown: @real } }
  }
}

fn take_step(lane: Lane, tom: BrowserTab, step: Step) {
  match step {
    :sketch(lever) => tom.click(lever.label)
    :set_real(lever) => lane.set(lane.puzzle().switches ^ lever.bit)
    :give_reason => tom.type("Like it? Tell the street why", "A hunch")
    :look => {
      move_clock(24h)
      lane.reveal_tonight()
    }
    :deal => lane.deal_again()
    :come_back(:reload) => tom.reload()
    :come_back(way) => {
      tom.click("Notebook")
      if way is :link { tom.click("Planner") } else { tom.back() }
    }
  }
}

fn expect_as_modeled(steps: [Step]) {
  play(() => {
    lane = dealt_lane(3, 2)
    tom = lane.tab(1, screen: "/planner")
    var model = Model {}
    for step in steps {
      take_step(lane, tom, step)
      model = model.after(step)
      wait(15s)
      expect tom.is_visible("Propose for evening {lane.puzzle().looks.size + 1}")
      expect Lever.all.filter(it => tom.is_checked(it.label)).sum(it => it.bit) == model.shown
    }
  })
}

test "the planner only ever shows this evening's sketch, or else real switches" (steps: Steps) {
  expect_as_modeled(steps)
}

test "no way of coming back restores a sketch from before a look or a deal" {
  (ending, way) = (each(Step.look, Step.deal), each(Return.reload, Return.link, Return.back))
  (early, late) = (
    each(Step.give_reason, Step.set_real(:b1)),
    each(Step.give_reason, Step.sketch(:a2), Step.set_real(:b2)),
  )
  expect_as_modeled([:sketch(:a1), early, ending, late, :come_back(way)])
}
