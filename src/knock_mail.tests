import calls { Edit }
import server/scenarios { Checkpoint, checkpoint, kill, last_as_reply, set_peer, start, wait }
import ./helpers/invitations { housemate }
import ./helpers/lane { dealt_lane, gathered_lane }
import ./households
import ./knocks
import ./main { play }
import ./people { disable }
import ./streets

with scenarios

fn counts(since: Checkpoint, names: [Str]) -> List<Int> {
  names.map(name => Int(since.outgoing_calls("MAIL {name}@example.com").size))
}

fn last_mail(since: Checkpoint) -> Text {
  last_as_reply(since.outgoing_calls("MAIL")).body.utf8_lossy()
}

test "each person in the household who can sign in is mailed the street, the time and a link" {
  play(() => {
    lane = dealt_lane(3, 2)
    for name in ["Rob", "Rae"] { _ = housemate(lane.ruth(), lane.id, name) }
    disable("Rae")
    since = checkpoint()
    lane.maya().send(Server.knocks.knock_for_household(lane.id, 1, 2))
    wait(1h)
    expect counts(since, ["Ruth", "Rob", "Rae", "Maya", "Tom"]) == [1, 1, 0, 0, 0]
    for part in [
      "Juniper Lane",
      "March 3 at 9 a.m., UTC time",
      "https://app.example/streets/{lane.id}",
      "sit your household out",
    ] {
      expect last_mail(since).contains(part)
    }
  })
}

test "the organizer is mailed, with no puzzle, whatever the street is called" {
  name: streets.PlaceName =
    each("Elm Street", "Elm\r\n.\r\nBcc: mal@example.com", "Åsgatan 🎄", "Elm\u{0}\r")
  play(() => {
    lane = gathered_lane(2)
    _ = lane.maya().send(Server.streets.rename(lane.id, Edit.of("Juniper Lane", name)))
    since = checkpoint()
    lane.tom().send(Server.knocks.knock_for_organizer(lane.id))
    wait(1m)
    expect counts(since, ["Maya", "Tom", "mal"]) == [1, 0, 0]
    expect last_mail(since).contains("a neighbor can take over")
  })
}

type Meanwhile = waits | answers | moves_out | is_disabled

test "a knock stands while mail is down, and its mail comes later unless it's no longer wanted" {
  meanwhile = Meanwhile.all[each(0..Meanwhile.all.size)]
  play(() => {
    lane = dealt_lane(3, 2)
    _ = housemate(lane.ruth(), lane.id, "Rob")
    knocking = Server.knocks.knock_for_household(lane.id, 1, 2)
    set_peer("smtp", :down)
    lane.maya().send(knocking)
    kill()
    start([])
    expect lane.maya().send(knocking) fails e and e.message == "The last knock is still open."
    match meanwhile {
      :waits => {}
      :answers => lane.ruth().send(Server.knocks.still_here(lane.id))
      :moves_out => lane.ruth().send(Server.households.move_out(lane.id))
      :is_disabled => disable("Ruth")
    }

    wait(1h)
    since = checkpoint()
    set_peer("smtp", :ok)
    wait(1h)
    expect counts(since, ["Ruth", "Rob"])
      == [if meanwhile is :waits { 1 } else { 0 }, if meanwhile is :answers { 0 } else { 1 }]
  })
}
