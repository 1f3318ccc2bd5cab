// The street at night, with each house's share of the target under it.
import icons { Icon }
import locale
import ../../share/lights { Bulbs, House }
import ../../src/puzzles { Puzzle }
import ./bulbs { BulbString }
import ./words

// The street as it was last revealed.
pub view LastLook(puzzle: Puzzle) {
  live lit = puzzle.looks.last()?.lit else 0

  <Scene
    class="last-look"
    class.solved={puzzle.outcome is :solved}
    names={words.house_names(puzzle)}
    lit={@lit}
    label="Lights"
    target={puzzle.target}
    my_house={puzzle.my_house}
  >
    <h2>
      if puzzle.looks.is_empty() {
        "Before the first evening"
      } else {
        "Evening {puzzle.looks.size}"
      }
      if puzzle.dates.last() is some(date) { " · {locale.date(date, :month_and_day)}" }
    </h2>
    <p>"{words.match_count(puzzle.shape, @lit, puzzle.target)} match the target"</p>
  </Scene>
}

// `label` says what the lights are, and `children` is the caption. The houses outside `known` get
// question marks.
pub view Scene(
  names: List<Text>,
  lit: Bulbs,
  label: Str,
  target: Bulbs? = none,
  known: Bulbs = u64.max_value(),
  my_house: House? = none,
  children: view(),
  ...figure,
) {
  <figure class="scene" class.crowded={names.size > 8} ...>
    <figcaption>children()</figcaption>
    <div class="lots">
      for house, name in names key house {
        is_known = (known & lights.bulbs_at(house)) != 0
        <div class="lot" class.mine={my_house == house} style.--place="{house}">
          <div class="house">
            <HouseDrawing house={house}/>
            <BulbString class="on-house" house={house} lit={lit} label={label} is_known={is_known}/>
          </div>
          <div class="yard">
            if target is some(wanted) {
              <TargetSign
                house={house}
                target={wanted}
                is_met={is_known and ((lit ^ wanted) & lights.bulbs_at(house)) == 0}
              />
            }
            if not name.is_empty() {
              <p class="plate"><b>{words.house_letter(house)}</b> <span>{name}</span></p>
            }
          </div>
        </div>
      }
    </div>
  </figure>
}

view TargetSign(house: House, target: Bulbs, is_met: Bool) {
  <div class="sign" class.met={is_met}>
    <BulbString class="wanted" house={house} lit={target} label="Target"/>
    <small>
      if is_met { <Icon name={icons.check}/> "Matches" } else { "Target" }
    </small>
  </div>
}

view HouseDrawing(house: House) {
  <svg class="paint-{house % 5}" viewBox="0 0 120 124" aria-hidden="true">
    <rect class="wall" x="12" y="58" width="96" height="66"/>
    match house % 3 {
      0 => {
        <rect class="chimney" x="82" y="20" width="12" height="26"/>
        <path class="roof" d="M4 60 60 14l56 46z"/>
        <path class="snow" d="M4 60 60 14l56 46-11-1-9-9-8-3-10-11-9-3-9-8-10 9-8 2-9 11-9 3-8 9z"/>
        <circle class="window" cx="60" cy="45" r="6"/>
      }
      1 => {
        <rect class="chimney" x="30" y="16" width="12" height="18"/>
        <path class="roof" d="M4 60 22 28h76l18 32z"/>
        <path
          class="snow"
          d="M15 41 22 27h76l7 14q-8 4-15-1-8 6-15 0-8 5-15 0-7 6-15 0-8 5-15 0-7 5-15 1z"
        />
      }
      else => {
        <path class="roof" d="M4 60 20 28 60 8l40 20 16 32z"/>
        <path
          class="snow"
          d="M14 40 20 27 60 7l40 20 6 13-10-4-6-5-10-2-9-7-11-3-11 4-9 6-10 2-6 6z"
        />
        <rect class="window" x="53" y="34" width="14" height="16" rx="7"/>
      }
    }
    <path class="wire" d="M4 60q7 6 16 4 10 4 20 0 10 4 20 0 10 4 20 0 10 4 20 0 9 2 16-4"/>
    <rect class="door" x="50" y="95" width="20" height="29" rx="2"/>
    <circle class="wreath" cx="60" cy="104" r="4"/>
    <rect class="window" x="22" y="96" width="18" height="16" rx="1.5"/>
    <rect class="window" x="80" y="96" width="18" height="16" rx="1.5"/>
    <path class="bars" d="M31 96v16m-9-8h18M89 96v16m-9-8h18"/>
    <path class="snow" d="M0 124q14-9 30-5t22 3h16q10-6 24-4t28 6z"/>
  </svg>
}
