// What the notebook expects some switches to light.
import ../../share/lights { Bulbs, Switches }
import ../../share/notebook { Notebook }
import ./bulbs { Strip }
import ./words

pub view Forecast(notebook: Notebook, on: Switches, target: Bulbs) {
  live finding = notebook.finding(on)

  <div class="card stack forecast">
    <h2>"The notebook's forecast"</h2>
    <Verdict notebook={notebook} on={on} target={target}/>
    <Strip
      class="predicted"
      shape={notebook.shape}
      lit={@finding.lit}
      known={@finding.known}
      label="Forecast"
    />
  </div>
}

pub view Verdict(notebook: Notebook, on: Switches, target: Bulbs) {
  live prediction = notebook.predict(on)
  live evenings = notebook.finding(on).evenings

  <p class="verdict" role="status">
    if @prediction is some(lit) {
      if lit == target {
        <strong class="success">"These switches make the target! "</strong>
      } else {
        <strong>"Certain: {words.match_count(notebook.shape, lit, target)} would match. "</strong>
      }
      if @evenings.is_empty() {
        "With every switch off, the street is dark."
      } else {
        "That follows from {words.evening_list(@evenings)}."
      }
      if lit != target { " A look would teach nothing new." }
    } else {
      <strong>"No prediction yet. "</strong>
      "Past evenings leave {notebook.unknown_houses(on)} of {notebook.shape.houses} houses open, so a look would teach something new."
    }
  </p>
}
