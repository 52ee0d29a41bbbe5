// The survey that's open, and everything that follows from it.
import extra/code_view { CodeField, Mark }
import ./arc { Sharpness }
import ./inflow { Inflow }
import ./kinks { Gauge, Verdict }
import ./path { Path }
import ./sheet
import ./unit { Unit }

const example: Str = embed "examples/production.txt"

pub var text: Text = example
pub var unit = Unit.metres
pub var limit: Sharpness = 5
pub var inflows = List<Inflow>()

pub live pasted = sheet.read(@text)
pub live course = Path(@pasted.survey)
pub live gauge = Gauge { limit: @limit, standard_length: @unit.standard_length }
pub live verdicts = kinks.judge_all(@course, @gauge)

// These are indexes of stations.
pub live suspects = judged(:suspect)
pub live sharp_bends = judged(:sharp)

// The path as it would be without any of the suspects. It's only ever shown for comparison.
pub live cleaned =
  kinks.path_without(@course, @suspects.map(at => @course.stations[at].reading().line))

pub fn judged(wanted: Verdict) -> List<Size> {
  var found = List<Size>()
  for at, verdict in @verdicts {
    if verdict == wanted { found.push(at) }
  }

  found
}

pub fn set_limit(chosen: Sharpness) { @limit = chosen }
pub fn set_unit(chosen: Unit) { @unit = chosen }

// Keeps them in order down the well. Returns false if there's already one at that distance.
pub fn add_inflow(added: Inflow) -> Bool {
  if @inflows.any(other => other.distance == added.distance) { return false }
  @inflows.push(added)
  @inflows.sort_by(inflow => inflow.distance)
  true
}

pub fn remove_inflow(removed: Inflow) { @inflows.retain(other => other != removed) }

// This view is here because only a var's own file can tie a field to it.
pub view SurveyField(marks: [Mark]) {
  <CodeField
    id="survey"
    aria-label="Survey rows"
    placeholder="0    0    0\n300  2.5  48\n330  4.8  51"
    indent="\t"
    marks={marks}
    value={edit @text}
  />
}
