// Every house's switches in one place, for trying things out, with the notebook's hints.
import icons { Icon }
import ../../share/lights { Bulbs, Switches }
import ../../share/notebook { Notebook }
import ./switch_plates { SwitchPlate }

pub view Switchboard(
  notebook: Notebook,
  target: Bulbs,
  switches: Switches,
  fixed: Switches = 0,
  on.set: Switches,
) {
  live way = notebook.way_to(target)
  live all_off = switches & fixed
  live has_experiment = notebook.experiment_near(@all_off, fixed: fixed) is not none

  <div class="switchboard">
    for house in notebook.shape.all_houses() {
      <SwitchPlate
        shape={notebook.shape}
        house={house}
        switches={switches}
        fixed={fixed}
        on.set={on.set(lights.with_switch(switches, value.switch, value.is_on))}
      />
    }
  </div>
  <div class="row">
    <button class="small" disabled={switches == @all_off} on.click={on.set(@all_off)}>
      "All off"
    </button>
    if @has_experiment {
      <button
        class="small"
        on.click={on.set(notebook.experiment_near(switches, fixed: fixed) else switches)}
      >
        <Icon name={icons.flask_conical}/>
        "Find an experiment"
      </button>
    }
    if @way is some(answer) {
      <button class="small" on.click={on.set(answer)}>
        <Icon name={icons.wand_sparkles}/>
        "Show me the answer"
      </button>
    }
  </div>
  if @way is some(answer) and answer != switches {
    <p class="alert success">
      "The notebook now has enough clues to make the target. Can you find how?"
    </p>
  }
}
