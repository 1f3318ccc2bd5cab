// Tonight is a street's first screen, which has its puzzle, or waits for one.
import ../../share/lights
import ../../src/fence
import ../../src/households { Neighborhood }
import ../../src/knocks
import ../../src/puzzles { Puzzle }
import ../../src/streets { Street }
import ./deal_dialog { DealButton }
import ./fence_card { FenceCard }
import ./invitations { OwnHouseOffer, StreetLink }
import ./knocking { KnockCard, KnockNotices }
import ./layout { Shell }
import ./reveal_dialog { RevealButton }
import ./scene { LastLook, Scene }
import ./tonight_switches { EveryonesSwitches, OwnColumn }
import ./words

view TonightScreen(id: Text) at "/streets/{id}" in Shell {
  live street = await Server.streets.one(id)
  live neighborhood = await Server.households.list(id)
  live roll = await Server.knocks.roll_call(id)
  live latest = await Server.puzzles.latest(id)
  live talk = await Server.fence.recent(id)
  live running = if @latest?.outcome == :running { @latest } else { none }

  <title>{@street.name}</title>
  <header>
    <hgroup>
      <h1>{@street.name}</h1>
      <p>{words.progress(@latest)}</p>
    </hgroup>
    if @running is some(puzzle) {
      <NextLook street={@street} puzzle={puzzle}/>
    } else if @street.is_organizer {
      <DealButton street_id={id} households={@neighborhood.households}/>
    }
  </header>
  <KnockNotices street={@street} roll={@roll}/>
  if @latest is some(puzzle) {
    if @running is none { <Ending street={@street} puzzle={puzzle}/> }
    <LastLook puzzle={puzzle}/>
  } else {
    <Gathering street={@street} neighborhood={@neighborhood}/>
  }
  <div class="columns top">
    if @running is some(puzzle) {
      <OwnColumn street={@street} puzzle={puzzle} plan={@talk.plan}/>
    }
    <div class="stack">
      if @running is some(puzzle) {
        <EveryonesSwitches puzzle={puzzle} plan={@talk.plan}/>
      }
      <FenceCard street_id={id} messages={@talk.messages}/>
      <KnockCard street={@street} roll={@roll}/>
    </div>
  </div>
}

view NextLook(street: Street, puzzle: Puzzle) {
  // Nothing is saved when the wait for a look ends, so the server has no change to announce.
  task refresh_when_wait_ends {
    restart on puzzle.next_look_at

    opening = puzzle.next_look_at else return

    // This tries again, in case the device's clock is ahead of the server's.
    loop {
      await sleep(max(opening - Clock.now(), 1m))
      Server.refresh()
    }
  }

  if puzzle.next_look_text is some(when) {
    <p class="status next-look">"The next look is on {when}"</p>
  } else if street.is_organizer {
    <RevealButton street_id={street.id} puzzle={puzzle}/>
  } else {
    <p class="status primary">"Tonight's look is still to come"</p>
  }
}

view Ending(street: Street, puzzle: Puzzle) {
  <div class="card row ending" class.solved={puzzle.outcome is :solved} role="status">
    <hgroup>
      <h2>
        if puzzle.outcome is :solved {
          "You untangled the lights!"
        } else {
          "This one stays tangled"
        }
      </h2>
      <p>
        "The wiring isn't a secret any more. "
        if street.is_organizer {
          "Deal a new puzzle whenever the street is ready."
        } else {
          "{street.organizer} can deal a new puzzle."
        }
      </p>
    </hgroup>
    <a class="button end" href="/streets/{street.id}/notebook">"See the true wiring"</a>
  </div>
}

view Gathering(street: Street, neighborhood: Neighborhood) {
  live households = neighborhood.households

  if not @households.is_empty() {
    <Scene
      names={@households.map(household => Text(household.name))}
      lit={0}
      label="Lights"
      my_house={@households
        .find_where(household => household.is_mine)
        .map(place => lights.House(place))}
    >
      <h2>"The bulbs are up, but nothing's wired yet"</h2>
      if not street.is_organizer {
        <p>"{street.organizer} will deal the switches once everyone is here."</p>
      }
    </Scene>
  }
  if neighborhood.street_invitation is some(code) {
    <div class="columns top">
      <div class="card stack">
        <hgroup>
          <h2>"Invite the neighbors"</h2>
          <p>
            "You can deal once there are two households, and there's room for {lights.max_houses}."
          </p>
        </hgroup>
        <StreetLink code={code}/>
      </div>
      if neighborhood.household_invitation is none { <OwnHouseOffer code={code}/> }
    </div>
  }
}
