// Every house's switches in one place, for trying things out, with the notebook's hints.
import icons { Icon }
import ../../share/lights { Bulbs, Switches }
import ../../share/notebook { Notebook }
import ./switch_plates { SwitchPlate }

pub view Switchboard(notebook: Notebook, target: Bulbs, switches: Switches, on.set: Switches) {
  live way = notebook.way_to(target)

  <div class="switchboard">
    for house in notebook.shape.all_houses() {
      <SwitchPlate
        shape={notebook.shape}
        house={house}
        switches={switches}
        on.set={on.set(lights.with_switch(switches, value.switch, value.is_on))}
      />
    }
  </div>
  <div class="row">
    <button class="small" disabled={switches == 0} on.click={on.set(0)}>"All off"</button>
    if notebook.percent_untangled() < 100 {
      <button class="small" on.click={on.set(notebook.experiment_near(switches) else switches)}>
        <Icon name={icons.flask_conical}/>
        "Find an experiment"
      </button>
    }
    if @way is some(answer) {
      <button class="small" on.click={on.set(answer)}>
        <Icon name={icons.wand_sparkles}/>
        "Show me the answer"
      </button>
    }
  </div>
  if @way is some(answer) and answer != switches {
    <p class="alert success">
      "The notebook now has enough clues to make the target. Can you find how?"
    </p>
  }
}
