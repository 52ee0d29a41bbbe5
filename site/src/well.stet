// The survey that's open, and everything that follows from it.
import storage
import extra/code_view { CodeField, Mark }
import ./examples { Example }
import ./kinks { Gauge }
import ./location { Field }
import ./path { Path }
import ./placement
import ./project { Inflow, Limit, Project }
import ./sheet
import ./unit { Unit }

// Each tab keeps to its own well, even through a reload, so that two can be compared. A new tab
// opens the one that was changed last.
live last_changed = storage.slot("well", Example.production.project())
live own = storage.slot("tab-well", Project {}, area: :session, shows_notice: false)

var remembered = @own.found else @last_changed.value

pub var text = @remembered.text
pub var unit = @remembered.unit
pub var limit: Limit = @remembered.limit
pub var inflows = @remembered.inflows
pub var location = @remembered.location

// It counts the projects that have been opened, so that a view can start over with each. Any field
// that's typed in has to, or the browser's undo keys would replay the last well's edits in it.
pub var opened = 0

pub live current = Project {
  text: @text,
  unit: @unit,
  limit: @limit,
  inflows: @inflows,
  location: @location,
}

pub fn open(project: Project) {
  (@text, @unit, @limit, @inflows) = (project.text, project.unit, project.limit, project.inflows)
  @location = project.location
  @opened += 1
}

task remember {
  restart on @current

  @own.set(@current)
  if @current != @remembered {
    @remembered = @current
    @last_changed.set(@current)
  }
}

pub live pasted = sheet.read(@text)
pub live placed = placement.read(@location, @pasted.survey.readings.first()?.distance)

// A part that every row depends on has a value of its own, so that typing in another redoes no row.
pub live elevation = @placed.elevation
pub live correction = @placed.correction
pub live tie_in = @placed.tie_in

pub live course = Path(@pasted.survey, @correction else 0, @tie_in)
pub live gauge = Gauge { limit: @limit, standard_length: @unit.standard_length }
pub live verdicts = kinks.judge_all(@course, @gauge)

// These are indexes of stations.
pub live suspects = kinks.judged(@verdicts, :suspect)
pub live sharp_bends = kinks.judged(@verdicts, :sharp)

pub live suspect_lines = @suspects.map(at => @course.stations[at].reading().line)

// The path as it would be without any of the suspects. It's only ever shown for comparison.
pub live cleaned = kinks.path_without(@course, @suspect_lines)

pub fn set_limit(chosen: Limit) { @limit = chosen }
pub fn set_unit(chosen: Unit) { @unit = chosen }
pub fn set_location(field: Field, text: Str) { @location.typed(field) = text }

// Keeps them in order down the well. Returns false if there's already one at that distance.
pub fn add_inflow(added: Inflow) -> Bool {
  if @inflows.any(other => other.distance == added.distance) { return false }
  @inflows.push(added)
  @inflows.sort_by(inflow => inflow.distance)
  true
}

pub fn remove_inflow(removed: Inflow) { @inflows.retain(other => other != removed) }

// Someone who pastes their survey over an example mustn't find its invented inflows in their well.
fn drop_example_inflows() {
  @inflows.retain(inflow => not Example.all.any(example => example.project().inflows.has(inflow)))
}

// This view is here because only a var's own file can tie a field to it.
pub view SurveyField(marks: [Mark]) {
  <CodeField
    id="survey"
    aria-label="Survey rows"
    placeholder="Paste here, such as:\n0    0    0\n300  2.5  48\n330  4.8  51"
    indent="\t"
    marks={marks}
    value={edit @text}
    on.paste={drop_example_inflows()}
  />
}
