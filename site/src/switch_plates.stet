// Switches to press.
import ../../share/lights { House, Shape, Switch, Switches }
import ./words

pub data Setting { switch: Switch, is_on: Bool }

// One household's switches. Those that are `fixed` can't be pressed.
pub view SwitchPlate(
  shape: Shape,
  house: House,
  switches: Switches,
  fixed: Switches = 0,
  on.set: Setting,
  ...div,
) {
  <div class="switch-plate" ...>
    for switch in shape.hand(house) {
      <label>
        <input
          type="checkbox"
          role="switch"
          aria-label="Switch {words.switch_name(switch)}"
          checked={lights.has(switches, switch)}
          disabled={lights.has(fixed, switch)}
          on.change={on.set(Setting { switch, is_on: checked })}
        />
        <span aria-hidden="true">{words.switch_name(switch)}</span>
      </label>
    }
    if (fixed & lights.switches_at(house)) != 0 { <small class="badge">"Fixed"</small> }
  </div>
}
