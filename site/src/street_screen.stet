// A street's first screen.
import ../../src/streets { Street }
import ./join_screen { OwnHouseOffer }
import ./layout { Shell }
import ./street_settings { StreetLink }
import ../../src/households

view StreetScreen(id: Text) at "/streets/{id}" in Shell {
  live street = await Server.streets.one(id)
  live neighborhood = await Server.households.list(id)

  <title>{@street.name}</title>
  <hgroup>
    <h1>{@street.name}</h1>
    <p>"{@street.household_count.with_noun("household", "households")} so far"</p>
  </hgroup>
  if @neighborhood.street_invitation is some(code) {
    <div class="card stack"><StreetLink code={code}/></div>
    if @neighborhood.household_invitation is none { <OwnHouseOffer code={code}/> }
  }
}
