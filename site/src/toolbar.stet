// The ways to put another survey in place of the one that's open, and to take the results away.
import browser
import icons { Icon }
import uploads
import widgets/menus
import widgets/toasts
import ./download
import ./examples { Example }
import ./project { Project }
import ./report
import ./selection
import ./sheet
import ./unit { Unit }
import ./well

// Offers to undo it if that would lose anything of the person's own.
action replace_with(next: Project) {
  overlap if running

  before = well.current
  keep_focus()
  well.open(next)
  selection.clear()
  if before == next or not is_worth_keeping(before) { return }
  if await toasts.show_with_button("Your survey was replaced.", "Undo", duration: 20s) {
    replace_with(before)
  }
}

// The fields are drawn afresh for each well, so one that has the focus hands it to its successor.
fn keep_focus() {
  if document.query_selector(".inputs [id]:focus") is some(field) { Window.focus(field.id) }
}

fn is_worth_keeping(project: Project) -> Bool {
  is_blank = project.text.is_blank() and project.inflows.is_empty() and project.location.is_blank()
  not is_blank and not Example.all.any(example => example.project() == project)
}

fn start_afresh() {
  replace_with(Project { unit: well.unit, limit: well.limit })
  Window.focus("survey")
}

pub fn show_example(example: Example) { replace_with(example.project()) }

// A survey with a row for every metre of the longest well is about a third of this.
const largest_file = 1_000_000

pub action open_file(file: File) {
  restart if running

  bytes = if Files.size(file) <= largest_file { await Files.read_bytes(file) } else { none }

  // Zero bytes mean a workbook or a picture. Any other bytes that aren't UTF-8 are likely a degree
  // sign in an old encoding, which is no reason to refuse the file.
  if bytes is some(content) and not content.has(0) {
    decoded = if content.utf8() is some(valid) { Text(valid) } else { Text.from_latin1(content) }
    text = decoded.replace("\r\n", "\n").replace("\r", "\n")
    replace_with(Project { text, unit: sheet.read(text).unit else well.unit, limit: well.limit })
  } else {
    toasts.show(
      "{Files.name(file)} couldn't be opened. It has to be text or CSV, of up to 1 MB.",
      kind: :error,
    )
  }
}

live is_ready = download.is_ready(well.pasted, well.placed, well.unit)

fn save(name: Str, table: Str) {
  download.save(name, table, well.pasted, well.placed, well.unit)
}

view DownloadMenu() {
  live other = well.unit.other()

  <menus.Menu class="ghost" disabled={not @is_ready}>
    view label() { <Icon name={icons.download}/>"Download" }
    <DownloadItems wanted={well.unit} label="as CSV" suffix=""/>
    <DownloadItems wanted={@other} label="in {@other.name}" suffix="-{@other.symbol}"/>
  </menus.Menu>
}

// `label` ends each item's words, and `suffix` its file's name. The well can change while the menu
// is open, since a file may be dropped on the page.
view DownloadItems(wanted: Unit, label: Str, suffix: Str) {
  <menus.MenuItem
    disabled={not @is_ready}
    on.click={save(
      "stations{suffix}.csv",
      report.stations(well.course, well.placed, well.gauge, well.unit, wanted),
    )}
  >
    "Stations {label}"
  </menus.MenuItem>
  <menus.MenuItem
    disabled={not @is_ready or well.inflows.is_empty()}
    on.click={save(
      "inflows{suffix}.csv",
      report.inflows(well.course, well.placed, well.inflows, well.unit, wanted),
    )}
  >
    "Inflows {label}"
  </menus.MenuItem>
}

pub view Toolbar() {
  <div class="toolbar row">
    <menus.Menu class="ghost">
      view label() { <Icon name={icons.book_open}/>"Examples" }
      for example in Example.all {
        <menus.MenuItem on.click={show_example(example)}>{example.title}</menus.MenuItem>
      }
    </menus.Menu>
    <uploads.FileButton
      class="ghost"
      accept=".csv,.tsv,.txt,.dev,text/*"
      multiple={false}
      on.files={if value.first() is some(file) { open_file(file) }}
    >
      <Icon name={icons.folder_open}/>"Open"
    </uploads.FileButton>
    <DownloadMenu/>
    <button class="primary" on.click={start_afresh()}><Icon name={icons.plus}/>"New survey"</button>
  </div>
}
