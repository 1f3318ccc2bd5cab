// The notebook's two tables, which have what the street has seen and what that proves.
import fields
import locale
import extra/data_table
import ../../share/lights { Shape, Switches, Wiring }
import ../../share/notebook { Finding, Notebook }
import ../../src/puzzles { Puzzle }
import ./bulbs { Strip, SwitchChips }
import ./words

// This is enough for every switch of the largest street.
const page_size = 50

data EveningRow { number: Int, title: Text, matches: Int }
EveningRow is fields.Fields

const target_row = data_table.Row {
  id: "Target",
  label: "Target",
  record: EveningRow { number: 0, title: "Target", matches: 0 },
}

view EveningsTable(puzzle: Puzzle) {
  var query = data_table.Query { page_size }
  live columns = [
    data_table.column("title", "Evening", sortable: false),
    data_table.column("switches", "Switches on", cell_class: "wrap", has_data: false),
    data_table.column("lights", "What lit up", cell_class: "wrap", has_data: false),
    data_table.column("matches", "Bulbs right"),
  ]
  live rows = List.filled_by(puzzle.looks.size, index => EveningRow {
    number: index + 1,
    title: "Evening {index + 1}",
    matches: puzzle.shape.matching(puzzle.looks[index].lit, puzzle.target),
  })

  live table = data_table.table(
    @rows.reversed(),
    row => copy row.title,
    @columns,
    @query,
    on.query: @query = value,
  )

  <data_table.Table
    table={@table}
    label="Past evenings"
    empty="Nothing has been revealed yet."
    class="evenings"
  >
    view body() {
      // This is a row of the table, so that its bulbs line up with theirs however it's sorted.
      <data_table.TableRow table={@table} index={0} row={target_row} class="target-line">
        view cell(_target, field) {
          if field == "title" { <strong>"Target"</strong> }
          if field == "lights" {
            <Strip shape={puzzle.shape} lit={puzzle.target} label="Target"/>
          }
        }
      </data_table.TableRow>
      for index, row in @table.page key row.id {
        <data_table.TableRow table={@table} index={index} row={row}>
          view cell(evening, field) {
            <EveningCell puzzle={puzzle} row={evening} field={field}/>
          }
        </data_table.TableRow>
      }
    }
  </data_table.Table>
  if @rows.size > page_size { <data_table.Footer table={@table}/> }
}

view EveningCell(puzzle: Puzzle, row: EveningRow, field: Str) {
  look = puzzle.looks.get(row.number - 1) else return

  match field {
    "title" => {
      <strong>{row.title}</strong>
      if puzzle.dates.get(row.number - 1) is some(date) {
        <small class="muted">" {locale.date(date, :month_and_day)}"</small>
      }
    }
    "switches" => <SwitchChips shape={puzzle.shape} on={look.switches}/>
    "lights" => <Strip shape={puzzle.shape} lit={look.lit} label={row.title}/>
    else => <span class="score">"{row.matches}"</span>
  }
}

// One switch, or several that have only been seen to act together.
data WireRow { position: Int, name: Text }
WireRow is fields.Fields

// Once a puzzle is over, its true `wiring` fills in the question marks.
view WiringTable(notebook: Notebook, groups: List<Switches>, label: Str, wiring: Wiring? = none) {
  live shape = notebook.shape
  live columns = [
    data_table.column("name", "Switch", sortable: false, cell_class: "wrap"),
    data_table.column("flips", "Bulbs flipped", cell_class: "wrap", has_data: false),
    data_table.column("proof", "How we know", cell_class: "wrap", has_data: false),
  ]
  live findings = groups.map(group => notebook.finding(group))
  live rows = List.filled_by(groups.size, position => WireRow {
    position,
    name: words.switch_names(@shape, groups[position]).join(" + "),
  })

  live table =
    data_table.table(@rows, row => copy row.name, @columns, data_table.Query { page_size })

  <data_table.Table table={@table} label={label} class="wires">
    view cell(row, field) {
      group = groups.get(row.position) else return
      finding = @findings.get(row.position) else return
      match field {
        "name" => <SwitchChips shape={@shape} on={group}/>
        "flips" => {
          if wiring is some(wires) {
            <Strip shape={@shape} lit={lights.lit_by(wires, group)} label={row.name}/>
          } else {
            <Strip shape={@shape} lit={finding.lit} known={finding.known} label={row.name}/>
          }
        }
        else => <span class="proof" class.muted={finding.known != @shape.all_bulbs()}>
          {proof_text(@shape, finding)}
        </span>
      }
    }
  </data_table.Table>
}

fn proof_text(shape: Shape, finding: Finding) -> Text {
  if finding.evenings.is_empty() { return "Not worked out" }
  extent = if finding.known == shape.all_bulbs() { "Proved" } else { "Partly proved" }
  "{extent} by {words.evening_list(finding.evenings)}"
}

pub view NotebookPages(puzzle: Puzzle) {
  live notebook = Notebook(puzzle.shape, puzzle.looks)
  live singles = puzzle.shape.all_switches().map(switch => lights.only(switch))
  live knots = @notebook.knots()

  // Once the puzzle is over, every switch has its true wiring to show.
  live with_rows = @singles.filter(switch => {
    puzzle.wiring is not none or not @notebook.finding(switch).evenings.is_empty()
  })

  live gathered = puzzle.shape.dealt() & ~@with_rows.sum()

  <dl class="stats">
    <div><dt>"Evenings seen"</dt><dd>"{puzzle.looks.size}"</dd></div>
    <div>
      <dt>"Switches known"</dt>
      <dd>
        "{@singles.count(switch => @notebook.predict(switch) is not none)} of {@singles.size}"
      </dd>
    </div>
    <div><dt>"Wiring untangled"</dt><dd>"{@notebook.percent_untangled()}%"</dd></div>
  </dl>
  <section>
    <h2>"Past evenings"</h2>
    <EveningsTable puzzle={puzzle}/>
  </section>
  <section class="singles">
    <hgroup>
      if puzzle.wiring is none {
        <h2>"What they prove"</h2>
        <p>
          "Compare two evenings, and the switches that differ must have flipped the bulbs that differ. No switch reaches its own house."
        </p>
      } else {
        <h2>"The true wiring"</h2>
        <p>"The puzzle is over, so here's what every switch did."</p>
      }
    </hgroup>
    if not @with_rows.is_empty() {
      <WiringTable
        notebook={@notebook}
        groups={@with_rows}
        label="Each switch"
        wiring={puzzle.wiring}
      />
    }
    if @gathered != 0 {
      <p class="not-worked-out muted">
        "Not worked out: {locale.list(words.switch_names(puzzle.shape, @gathered))}."
      </p>
    }
  </section>
  if puzzle.wiring is none and not @knots.is_empty() {
    <section class="knots">
      <hgroup>
        <h2>"Still in a knot"</h2>
        <p>"We know what these do together, but not which switch does what."</p>
      </hgroup>
      <WiringTable notebook={@notebook} groups={@knots} label="Knots"/>
    </section>
  }
}
