// The box that a survey is pasted into, with its unit and the rows that can't be used.
import browser
import extra/code_view { Mark }
import ./examples
import ./unit { Unit }
import ./well
import ./words

pub view Editor() {
  live marks =
    marks_for(well.text, well.pasted.problems.map(problem => problem.line) + well.suspect_lines)

  <section class="editor stack" aria-labelledby="editor-title">
    <header class="row">
      <h2 id="editor-title">"Survey"</h2>
      <div class="segmented end" role="group" aria-label="Unit of distance">
        for choice in Unit.all {
          <button class="small" aria-pressed={well.unit == choice} on.click={well.set_unit(choice)}>
            {choice.label}
          </button>
        }
      </div>
    </header>
    <p class="hint">
      "Paste a row for each station: distance along the well, tilt from vertical, compass direction."
    </p>
    <well.SurveyField key={well.opened} marks={@marks}/>
    if not well.pasted.problems.is_empty() { <Problems/> }
    if well.pasted.unit is some(named) and named != well.unit {
      <p class="alert warning unit-warning">
        <span>"The header says {named.name}, but the page is set to {well.unit.name}."</span>
        <button class="small" on.click={well.set_unit(named)}>"Use {named.name}"</button>
      </p>
    }
    if not well.text.is_blank() { <p class="hint how-read">{words.how_read(well.pasted)}</p> }
    if examples.is_example(well.text) { <p class="hint"><b>"This is an invented example."</b></p> }
  </section>
}

fn marks_for(text: Str, marked: [Int]) -> List<Mark> {
  lines = text.lines()
  marked.map(line => Mark { line, start: 0, end: lines[line - 1].size })
}

view Problems() {
  <div class="problems">
    <h3 role="alert">"{well.pasted.problems.size.with_noun("row needs", "rows need")} fixing"</h3>
    <ul>
      for problem in well.pasted.problems row_height 44 {
        <li>
          <button class="link" on.click={go_to_line(problem.line)}>"Line {problem.line}"</button>
          " {words.fault(problem.fault)}"
        </li>
      }
    </ul>
  </div>
}

// Puts the caret at the start of a line of the survey. Taking the focus is what scrolls the box to
// its caret, so the caret has to move first, which `Window.place_caret` doesn't do.
pub fn go_to_line(line: Int) {
  field = document.get_element_by_id("survey")?.as<HTMLTextAreaElement>() else return
  caret = well.text.lines()[..line - 1].sum(above => above.utf16_size() + 1)
  field.blur()
  field.set_selection_range(caret, caret)
  field.focus()
}
