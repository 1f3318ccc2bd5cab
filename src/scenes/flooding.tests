// The server keeps every street in memory, and saves nothing for anyone once that's full.
import server/scenarios { kill, start, wait }
import ../../share/notation { on }
import ../evenings { reveal_call }
import ../fence { Plan }
import ../households { Elm }
import ../main { play }
import ../puzzles { deal_call, dealt_street, seen_by }
import ../streets
import ../switches { turn }

with scenarios

type Addition = message | plan | street | puzzle

fn add(elm: Elm, addition: Addition) {
  match addition {
    :message => elm.olive.send(Server.fence.say(elm.id, "Again"))
    :plan => {
      plan = Plan { puzzle: 1, evening: 1, switches: on("A1") }
      elm.olive.send(Server.fence.propose(elm.id, plan, "Again"))
    }
    :street => _ = elm.olive.send(Server.streets.start("Oak Street", "UTC"))
    :puzzle => {
      latest = seen_by(elm.olive, elm)
      if latest.outcome is :running {
        elm.olive.send(Server.puzzles.give_up(elm.id, latest.number))
      }

      elm.olive.send(deal_call(elm))
    }
  }
}

const enough = "That's as much as one account can add in a day. Please try again tomorrow."

// Olive has already added two things, which are the street and its first puzzle.
fn street_with_500_additions(addition: Addition) -> Elm {
  elm = dealt_street()
  for _ in 2..500 { add(elm, addition) }
  elm
}

test "one account can add 500 things in a day and no more, even after a restart" {
  set_time_limit(2m)
  addition = Addition.all[each(0..Addition.all.size)]
  play(() => {
    elm = street_with_500_additions(addition)
    expect add(elm, addition) fails e and e.message == enough
    kill()
    start([])
    expect add(elm, addition) fails e and e.message == enough
    wait(24h)
    add(elm, addition)
  })
}

test "someone who has said all that they may can still play, and their neighbors can still talk" {
  set_time_limit(2m)
  play(() => {
    elm = street_with_500_additions(:message)
    elm.ann.send(Server.fence.say(elm.id, "Enough, Olive"))
    elm.ann.send(turn(elm, 0))
    elm.olive.send(reveal_call(elm))
    newest = elm.olive.send(Server.fence.recent(elm.id)).messages[0]
    elm.olive.send(Server.fence.remove(elm.id, newest.id))
    elm.olive.send(Server.streets.delete(elm.id))
  })
}
