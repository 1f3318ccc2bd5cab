import server/access_test { Customer }
import server/request_search
import server/scenarios { TestClient, anonymous }
import server/two_worlds
import ../share/notation { on, switch_named }
import ./account { joined, signed_in }
import ./evenings
import ./fence
import ./helpers/invitations { housemate, moved_in, street_code }
import ./helpers/lane { dealt_lane }
import ./households
import ./knocks
import ./main { play }
import ./people { disable, invited }
import ./sitting_out
import ./streets
import ./puzzles
import ./switches

// This fails if a user can see or change what's another's, or use what's only for staff. It finds
// each export by itself. An invitation's code is meant to work for whoever has it.
test "each route keeps users apart" with scenarios {
  set_time_limit(5m)
  access_test.run(play, set_up_users, [
    :shared("/_calls/account/join"),
    :shared("/_calls/reset/*"),
    :shared_input("POST /_calls/households/invitation", "code"),
    :shared_input("POST /_calls/households/move_in", "code"),
    :shared_input("POST /_calls/households/join", "code"),
  ])
}

// These play a scene twice, changing only a secret, and fail if any route then sends an outsider
// something different.
test "only staff can tell what a member's email address is" with scenarios {
  set_time_limit(5m)
  two_worlds.run(play, worlds => {
    (admin, (bo, _)) = (signed_in("admin"), invited("bo"))
    _ = worlds.secretly_either(
      owner: admin,
      outsiders: [bo, anonymous()],
      () => admin.post_call(Server.people.invite("Ann", "ann@example.com", :member)),
      () => admin.post_call(Server.people.invite("Ann", "amy@example.com", :member)),
    )

    try_own_street(bo)
  })
}

test "nothing tells a stranger or an admin what's happening on a street" with scenarios {
  set_time_limit(5m)
  two_worlds.run(play, worlds => {
    (lane, mal) = (dealt_lane(2, 2, organizer: "Olive"), joined("mal"))
    _ = worlds.secretly_either(
      owner: lane.maya(),
      outsiders: [mal, signed_in("admin"), anonymous()],
      () => lane.maya().post_call(lane.turn_call("A1")),
      () => lane.maya().post_call(lane.turn_call("A2")),
    )

    try_own_street(mal)
  }, except: with_invitation)
}

// Outsiders are handed every code from the scene, and a code is meant to let them in.
const with_invitation: [Str] = ["POST /_calls/households/move_in", "POST /_calls/households/join"]

// two_worlds can't make up these two calls by itself.
fn try_own_street(outsider: TestClient) {
  id = outsider.send(Server.streets.start("Oak Street", "UTC"))
  expect outsider.send(Server.puzzles.deal(id, calls.Seen.of(List<Text>()), 2)) fails e
    and e.message == "A puzzle needs two households."
}

// Each seed takes over ten seconds, so this tries eight, and not a thorough run's usual 128.
test "no request breaks a rule or panics" with scenarios {
  set_time_limit(5m)
  request_search.run(play, request_search.Seed(each(1..=8)), set_up_users)
}

// List what a lower role may use after `except`, so that a route that's added later is refused too.
const only_for_admins = """
  /_calls/people/* except /_calls/people/list /_calls/people/invite /_calls/people/withdraw
  /_calls/people/set_disabled
  """

// This is called for each of two users, on one server.
fn set_up_users(name: Str) -> Customer {
  (user, signed_out, admin) = (joined(name), joined("old-{name}"), signed_in("admin"))
  expect signed_out.post("/_calls/sign_out", "").status() == 204
  ((clerk, _), (leaver, leaver_id)) =
    (invited("clerk-{name}", :staff), invited("left-{name}", :staff))
  set_up_street(user, name)
  pass_a_street_on(user, name)
  play_on_without(user, name)
  Customer {
    people: [user],
    staff: [copy admin, copy clerk],  // They may see every user's data.
    staff_only: ["/_calls/people/*"],
    refused: [(signed_out, "/_calls/account/my_name"), (clerk, only_for_admins)],
    leavers: [(leaver, admin.new_call(Server.people.set_disabled(leaver_id, true)))],
  }
}

// The user organizes a street and lives on it, with a housemate and a neighbor.
fn set_up_street(user: TestClient, name: Str) {
  id = user.send(Server.streets.start("{name} street", "UTC"))
  _ = user.send(Server.households.move_in(street_code(user, id), "{name} house"))
  _ = housemate(user, id, "mate-{name}")
  _ = moved_in(user, id, "neighbor-{name}", "next to {name}")
  households = user.send(Server.households.list(id)).households.map(it => copy it.id)
  user.send(Server.puzzles.deal(id, calls.Seen.of(households), 2))
  user.send(Server.puzzles.give_up(id, 1))
  user.send(Server.puzzles.deal(id, calls.Seen.of(households), 2))
  user.send(Server.switches.set(switch_named("A1"), true, id, 2))
  user.send(Server.switches.set_ready(id, 2, 1, true))
  setup = evenings.Setup { puzzle: 2, evening: 1, switches: on("A1") }
  user.send(Server.evenings.reveal_tonight(id, calls.Seen.of(setup)))
  plan = fence.Plan { puzzle: 2, evening: 2, switches: on("A2") }
  user.send(Server.fence.propose(id, plan, "{name}'s plan"))
  _ = user.send(Server.streets.change_zone(id, calls.Edit.of("UTC", "America/Chicago")))
  _ = moved_in(user, id, "late-{name}", "across from {name}")
  disable("neighbor-{name}")
}

// This shows the search the calls that take someone's rights away.
fn pass_a_street_on(user: TestClient, name: Str) {
  id = user.send(Server.streets.start("{name} close", "UTC"))
  _ = user.send(Server.households.move_in(street_code(user, id), "{name} lodge"))
  _ = housemate(user, id, "lodger-{name}")
  _ = moved_in(user, id, "heir-{name}", "heir to {name}")
  _ = moved_in(user, id, "gone-{name}", "gone from {name}")
  households = user.send(Server.households.list(id)).households
  user.send(Server.households.remove_person(id, households[0].people[1].id))
  user.send(Server.households.remove(id, households[2].id))
  user.send(Server.streets.hand_over(id, households[1].people[0].id))
  user.send(Server.knocks.knock_for_organizer(id))
  disable("heir-{name}")
  user.send(Server.streets.take_over(id))
}

// The user's own household sits out, and they knock and are knocked for.
fn play_on_without(user: TestClient, name: Str) {
  id = user.send(Server.streets.start("{name} row", "UTC"))
  _ = user.send(Server.households.move_in(street_code(user, id), "{name} end"))
  for place in 1..4 {
    _ = moved_in(user, id, "row{place}-{name}", "{place} {name} row")
  }

  households = user.send(Server.households.list(id)).households.map(it => copy it.id)
  user.send(Server.puzzles.deal(id, calls.Seen.of(households), 2))
  user.send(Server.sitting_out.sit_out(id, 1, 0))
  user.send(Server.knocks.knock_for_household(id, 1, 1))
  housemate(user, id, "knocker-{name}").send(Server.knocks.knock_for_organizer(id))
  user.send(Server.knocks.still_here(id))
}
