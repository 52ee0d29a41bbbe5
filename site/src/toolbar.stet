// The ways to put another survey in place of the one that's open.
import icons { Icon }
import widgets/menus
import widgets/toasts
import ./examples { Example }
import ./project { Project }
import ./selection
import ./well

// Offers to undo it if that would lose anything of the person's own.
action replace_with(next: Project) {
  overlap if running

  before = well.current
  well.open(next)
  selection.clear()
  if before == next or not is_worth_keeping(before) { return }
  if await toasts.show_with_button("Your survey was replaced.", "Undo", duration: 20s) {
    replace_with(before)
  }
}

fn is_worth_keeping(project: Project) -> Bool {
  is_blank = project.text.is_blank() and project.inflows.is_empty()
  not is_blank and not Example.all.any(example => example.project() == project)
}

fn start_afresh() {
  replace_with(Project { unit: well.unit, limit: well.limit })
  Window.focus("survey")
}

pub fn show_example(example: Example) { replace_with(example.project()) }

pub view Toolbar() {
  <div class="toolbar row">
    <menus.Menu class="ghost">
      view label() { <Icon name={icons.book_open}/>"Examples" }
      for example in Example.all {
        <menus.MenuItem on.click={show_example(example)}>{example.title}</menus.MenuItem>
      }
    </menus.Menu>
    <button class="primary" on.click={start_afresh()}><Icon name={icons.plus}/>"New survey"</button>
  </div>
}
