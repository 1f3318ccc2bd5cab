// The server keeps every street in memory, and saves nothing for anyone once that's full.
import server/scenarios { kill, start, wait }
import ../../share/notation { on }
import ../fence { Plan }
import ../helpers/lane { Lane, dealt_lane }
import ../main { play }
import ../puzzles
import ../streets

with scenarios

type Addition = message | plan | street | puzzle

fn add(lane: Lane, addition: Addition) {
  match addition {
    :message => lane.organizer.send(Server.fence.say(lane.id, "Again"))
    :plan => {
      plan = Plan { puzzle: 1, evening: 1, switches: on("A1") }
      lane.organizer.send(Server.fence.propose(lane.id, plan, "Again"))
    }
    :street => _ = lane.organizer.send(Server.streets.start("Oak Street", "UTC"))
    :puzzle => {
      latest = lane.puzzle()
      if latest.outcome is :running {
        lane.organizer.send(Server.puzzles.give_up(lane.id, latest.number))
      }

      lane.deal(2)
    }
  }
}

const enough = "That's as much as one account can add in a day. Please try again tomorrow."

// Olive has already added two things, which are the street and its first puzzle.
fn street_with_500_additions(addition: Addition) -> Lane {
  lane = dealt_lane(2, 2, organizer: "Olive")
  for _ in 2..500 { add(lane, addition) }
  lane
}

test "one account can add 500 things in a day and no more, even after a restart" {
  set_time_limit(2m)
  addition = Addition.all[each(0..Addition.all.size)]
  play(() => {
    lane = street_with_500_additions(addition)
    expect add(lane, addition) fails e and e.message == enough
    kill()
    start([])
    expect add(lane, addition) fails e and e.message == enough
    wait(24h)
    add(lane, addition)
  })
}

test "someone who has said all that they may can still play, and their neighbors can still talk" {
  set_time_limit(2m)
  play(() => {
    lane = street_with_500_additions(:message)
    lane.maya().send(Server.fence.say(lane.id, "Enough, Olive"))
    lane.maya().send(lane.turn_call("A1"))
    lane.reveal_tonight()
    newest = lane.organizer.send(Server.fence.recent(lane.id)).messages[0]
    lane.organizer.send(Server.fence.remove(lane.id, newest.id))
    lane.organizer.send(Server.streets.delete(lane.id))
  })
}
