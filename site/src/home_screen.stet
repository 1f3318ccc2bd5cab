// The first screen has someone's streets, and a form to start another.
import locale
import router
import ../../src/puzzles
import ../../src/streets { Street }
import ./bulbs { Strip }
import ./layout { Field, Shell }
import ./words

view Home() at "/" in Shell {
  live my_streets = await Server.streets.mine()

  <h1>"Your streets"</h1>
  <div class="columns top">
    <div class="stack">
      for street in @my_streets { <StreetCard street={street}/> }
      if @my_streets.is_empty() {
        <div class="empty">
          <h2>"You aren't on a street yet"</h2>
          <p>"Open the link that your organizer sent you, or start a street of your own."</p>
        </div>
      }
      <p>"New to this? " <a href="/practice">"Learn on a practice street."</a></p>
    </div>
    <NewStreetForm/>
  </div>
}

view StreetCard(street: Street) {
  live loaded = Server.puzzles.latest(street.id)

  <a class="card street-card" href="/streets/{street.id}" aria-label={street.name}>
    <h2>{street.name}</h2>
    <p class="muted">
      "{street.household_count.with_noun("household", "households")} · "
      if street.is_organizer { "You organize it" } else { "Organized by {street.organizer}" }
    </p>
    if @loaded is some(latest) {
      if latest is some(puzzle) {
        <Strip shape={puzzle.shape} lit={puzzle.looks.last()?.lit else 0} label="Lights"/>
      }
      <span class="status primary">{words.progress(latest)}</span>
    }
  </a>
}

view NewStreetForm() {
  var zone = locale.zone_name() else "UTC"

  // allow(unchecked-edit): It only suggests this device's time zone.
  <form
    class="card"
    on.submit={
      id = await Server.streets.start(form)
      router.push("/streets/{id}")
    }
  >
    <hgroup>
      <h2>"Start a street"</h2>
      <p>"You'll invite the households, deal the switches and reveal each evening."</p>
    </hgroup>
    <Field label="Street name" name="name" placeholder="Juniper Lane" required autocomplete="off"/>
    <Field
      label="Time zone"
      hint="It says when one evening ends. You can correct it later."
      name="zone"
      value={@zone}
      required
    />
    <button class="primary">"Start the street"</button>
  </form>
}
