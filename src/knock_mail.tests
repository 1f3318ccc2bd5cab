import calls { Edit }
import server/scenarios { Checkpoint, checkpoint, kill, last_as_reply, set_peer, start, wait }
import ./helpers/invitations { housemate }
import ./helpers/lane { dealt_lane, gathered_lane }
import ./households
import ./knocks
import ./main { play }
import ./people { disable }
import ./streets

with scenarios

fn counts(since: Checkpoint, names: [Str]) -> List<Int> {
  names.map(name => Int(since.outgoing_calls("MAIL {name}@example.com").size))
}

fn last_mail(since: Checkpoint) -> Text {
  last_as_reply(since.outgoing_calls("MAIL")).body.utf8_lossy()
}

test "each person in the household who can sign in is mailed the street, the time and a link" {
  play(() => {
    lane = dealt_lane(3, 2)
    for name in ["Rob", "Rae"] { _ = housemate(lane.ruth(), lane.id, name) }
    disable("Rae")
    since = checkpoint()
    lane.maya().send(Server.knocks.knock_for_household(lane.id, 1, 2))
    wait(1h)
    expect counts(since, ["Ruth", "Rob", "Rae", "Maya", "Tom"]) == [1, 1, 0, 0, 0]
    for part in [
      "Juniper Lane",
      "March 3 at 9 a.m., UTC time",
      "https://app.example/streets/{lane.id}",
      "sit your household out",
    ] {
      expect last_mail(since).contains(part)
    }
  })
}

test "the organizer is mailed, with no puzzle, whatever the street is called" {
  name: streets.PlaceName =
    each("Elm Street", "Elm\r\n.\r\nBcc: mal@example.com", "Åsgatan 🎄", "Elm\u{0}\r")
  play(() => {
    lane = gathered_lane(2)
    _ = lane.maya().send(Server.streets.rename(lane.id, Edit.of("Juniper Lane", name)))
    since = checkpoint()
    lane.tom().send(Server.knocks.knock_for_organizer(lane.id))
    wait(1m)
    expect counts(since, ["Maya", "Tom", "mal"]) == [1, 0, 0]
    expect last_mail(since).contains("a neighbor can take over")
  })
}

test "each kind of letter says what will happen if there's no answer" {
  (houses, is_for_organizer, otherwise) = each(
    (3, false, "the organizer can sit your household out of this puzzle"),
    (2, false, "the organizer will be told that your household is missing"),
    (3, true, "a neighbor can take over as organizer"),
  )
  play(() => {
    lane = dealt_lane(houses, 2)
    since = checkpoint()
    if is_for_organizer {
      lane.tom().send(Server.knocks.knock_for_organizer(lane.id))
    } else {
      lane.maya().send(Server.knocks.knock_for_household(lane.id, 1, 1))
    }

    wait(1m)
    expect last_mail(since).lines().filter(line => not line.is_blank()) == [
      "Your neighbors on Juniper Lane are knocking, to ask if you're still playing.",
      "If you are, open this link and press \"Still here\" by March 3 at 9 a.m., UTC time. After that, {otherwise}.",
      "https://app.example/streets/{lane.id}",
    ]
  })
}

test "a letter to the organizer that's delayed isn't sent once they've handed the job over" {
  play(() => {
    lane = gathered_lane(2)
    set_peer("smtp", :down)
    lane.tom().send(Server.knocks.knock_for_organizer(lane.id))
    lane.maya().send(Server.streets.hand_over(lane.id, lane.households()[1].people[0].id))
    since = checkpoint()
    set_peer("smtp", :ok)
    wait(1h)
    expect counts(since, ["Maya", "Tom"]) == [0, 0]
  })
}

type Meanwhile = waits | answers | moves_out | is_disabled

test "a knock stands while mail is down, and its mail comes later unless it's no longer wanted" {
  meanwhile = Meanwhile.all[each(0..Meanwhile.all.size)]
  play(() => {
    lane = dealt_lane(3, 2)
    _ = housemate(lane.ruth(), lane.id, "Rob")
    knocking = Server.knocks.knock_for_household(lane.id, 1, 2)
    set_peer("smtp", :down)
    lane.maya().send(knocking)
    kill()
    start([])
    expect lane.maya().send(knocking) fails e and e.message == "The last knock is still open."
    match meanwhile {
      :waits => {}
      :answers => lane.ruth().send(Server.knocks.still_here(lane.id))
      :moves_out => lane.ruth().send(Server.households.move_out(lane.id))
      :is_disabled => disable("Ruth")
    }

    wait(1h)
    since = checkpoint()
    set_peer("smtp", :ok)
    wait(1h)
    expect counts(since, ["Ruth", "Rob"])
      == [if meanwhile is :waits { 1 } else { 0 }, if meanwhile is :answers { 0 } else { 1 }]
  })
}
