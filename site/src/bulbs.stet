// Strings of bulbs, and the small pictures that are made of them.
import ../../share/lights { Bulbs, House, Shape, Switches }
import ./words

// One house's bulbs. `lit` is for the whole street.
pub view BulbString(house: House, lit: Bulbs, label: Str, is_known: Bool = true, ...span) {
  live description = if is_known { words.lit_colors(house, lit) } else { "not known" }

  <span
    class="bulbs"
    role="img"
    aria-label="{label}, house {words.house_letter(house)}: {@description}"
    ...
  >
    for socket in 0..lights.bulbs_per_house {
      <i
        class="bulb"
        class.lit={is_known and lights.has(lit, lights.bulb_at(house, socket))}
        class.unknown={not is_known}
      ></i>
    }
  </span>
}

// The whole street's bulbs, small enough for a table. The houses outside `known` get question
// marks.
pub view Strip(shape: Shape, lit: Bulbs, label: Str, known: Bulbs = u64.max_value(), ...span) {
  <span class="strip" ...>
    for house in shape.all_houses() {
      <span class="strip-house">
        <b aria-hidden="true">{words.house_letter(house)}</b>
        <BulbString
          house={house}
          lit={lit}
          label={label}
          is_known={(known & lights.bulbs_at(house)) != 0}
        />
      </span>
    }
  </span>
}

// Lists the switches that are on.
pub view SwitchChips(shape: Shape, on: Switches) {
  <span class="chips">
    for name in words.switch_names(shape, on) { <span class="switch-chip">{name}</span> }
    if on == 0 { <span class="muted">"All off"</span> }
  </span>
}
