// The notebook of a street's latest puzzle, and those of its earlier ones.
import ../../src/puzzles
import ./layout { Shell }
import ./notebook_pages { NotebookPages }

view NotebookScreen(id: Text) at "/streets/{id}/notebook" in Shell {
  live latest = await Server.puzzles.latest(id)

  <title>"Notebook"</title>
  <h1>"The notebook"</h1>
  if @latest is some(puzzle) {
    <NotebookPages puzzle={puzzle}/>
    if puzzle.number > 1 {
      <section>
        <h2>"Earlier notebooks"</h2>
        <div class="row">
          for number in 1..puzzle.number {
            <a class="button" href="/streets/{id}/notebook/{number}">"Puzzle {number}"</a>
          }
        </div>
      </section>
    }
  } else {
    <p class="empty">"The notebook opens once a puzzle has been dealt."</p>
  }
}

view OldNotebookScreen(id: Text, number: Int) at "/streets/{id}/notebook/{number}" in Shell {
  live puzzle = await Server.puzzles.numbered(id, number)

  <title>"Puzzle {number}'s notebook"</title>
  <header>
    <h1>"Puzzle {number}'s notebook"</h1>
    <a class="button" href="/streets/{id}/notebook">"Back to the latest"</a>
  </header>
  <NotebookPages puzzle={@puzzle}/>
}
