// Who lives on a street, with the settings for one's own household and for the organizer.
import icons { Icon }
import router
import widgets/dialog
import widgets/menus
import ../../src/households { Household, Neighbor }
import ../../src/puzzles
import ../../src/streets { Street }
import ./invitations { OwnHouseOffer }
import ./layout { Shell }
import ./street_settings { HouseholdSettings, OrganizerSettings }

view NeighborsScreen(id: Text) at "/streets/{id}/neighbors" in Shell {
  live street = await Server.streets.one(id)
  live neighborhood = await Server.households.list(id)
  live lockouts = await Server.households.lockouts(id)
  live latest = await Server.puzzles.latest(id)
  live running_puzzle = if @latest?.outcome == :running { @latest?.number } else { none }
  live locked_out = Set.of(@lockouts.people)
  live mine = @neighborhood.households.first_where(household => household.is_mine)

  <title>"Neighbors · {@street.name}"</title>
  <hgroup>
    <h1>"Neighbors"</h1>
    <p>
      "{@street.organizer} organizes {@street.name}. Each evening lasts until 4 a.m., {@street.zone} time."
    </p>
    <p>"Looks are always at least 12 hours apart."</p>
  </hgroup>
  <div class="columns top">
    <div class="card stack">
      <h2>{@street.household_count.with_noun("household", "households")}</h2>
      if @neighborhood.households.is_empty() { <p class="muted">"Nobody has moved in yet."</p> }
      <ul class="list households">
        for household in @neighborhood.households {
          <HouseholdRow
            street={@street}
            household={household}
            has_home={@mine is not none}
            locked_out={@locked_out}
          />
        }
      </ul>
    </div>
    <div class="stack">
      if @mine is some(household) and @neighborhood.household_invitation is some(code) {
        <HouseholdSettings street={@street} household={household} code={code} key={household.id}/>
      }
      if @neighborhood.street_invitation is some(code) {
        if @mine is none { <OwnHouseOffer code={code}/> }
        <OrganizerSettings street={@street} code={code} running_puzzle={@running_puzzle}/>
      }
    </div>
  </div>
}

view HouseholdRow(street: Street, household: Household, has_home: Bool, locked_out: Set<Text>) {
  fn hand_over(person: Neighbor) {
    detail = "They'll deal and reveal from now on, and the street gets a new link."
    if not await dialog.confirm(
      "Make {person.name} the organizer?",
      detail: detail,
      accept: "Hand over",
    ) {
      return
    }

    await Server.streets.hand_over(street.id, person.id)
    if not has_home { router.push("/") }
  }

  fn remove_person(person: Neighbor) {
    detail = "Your household gets a new link, so that they can't come back by the old one."
    if await dialog.confirm(
      "Remove {person.name}?",
      detail: detail,
      accept: "Remove",
      is_destructive: true,
    ) {
      await Server.households.remove_person(street.id, person.id)
    }
  }

  fn remove_household() {
    detail = "Everyone in it leaves the street, which gets a new link."
    if await dialog.confirm(
      "Remove {household.name}?",
      detail: detail,
      accept: "Remove",
      is_destructive: true,
    ) {
      await Server.households.remove(street.id, household.id)
    }
  }

  <li>
    <div>
      <strong>{household.name}</strong>
      <small>
        for place, person in household.people {
          if place > 0 { ", " }
          {person.name}
          if locked_out.has(person.id) { " " <span class="badge warning">"Can't sign in"</span> }
        }
      </small>
    </div>
    if household.is_mine { <span class="badge primary">"Yours"</span> }
    if street.is_organizer or household.people.any(person => person.may_remove) {
      <menus.Menu class="ghost icon" aria-label="Manage {household.name}">
        view label() { <Icon name={icons.ellipsis}/> }
        for person in household.people {
          if street.is_organizer and not person.is_me and not locked_out.has(person.id) {
            <menus.MenuItem on.click={await hand_over(person)}>
              "Make {person.name} the organizer"
            </menus.MenuItem>
          }
          if person.may_remove {
            <menus.MenuItem on.click={await remove_person(person)}>
              "Remove {person.name}"
            </menus.MenuItem>
          }
        }
        if street.is_organizer {
          <menus.MenuItem on.click={await remove_household()}>
            "Remove the household"
          </menus.MenuItem>
        }
      </menus.Menu>
    }
  </li>
}
