// The survey that's open, and everything that follows from it.
import extra/code_view { CodeField, Mark }
import ./arc { Sharpness }
import ./kinks { Gauge, Verdict }
import ./path { Path }
import ./sheet
import ./unit { Unit }

const example: Str = embed "examples/production.txt"

pub var text: Text = example
pub var unit = Unit.metres
pub var limit: Sharpness = 5

pub live pasted = sheet.read(@text)
pub live course = Path(@pasted.survey)
pub live gauge = Gauge { limit: @limit, standard_length: @unit.standard_length }
pub live verdicts = kinks.judge_all(@course, @gauge)

// These are indexes of stations.
pub live suspects = judged(:suspect)
pub live sharp_bends = judged(:sharp)

pub fn judged(wanted: Verdict) -> List<Size> {
  var found = List<Size>()
  for at, verdict in @verdicts {
    if verdict == wanted { found.push(at) }
  }

  found
}

pub fn set_limit(chosen: Sharpness) { @limit = chosen }
pub fn set_unit(chosen: Unit) { @unit = chosen }

// This view is here because only a var's own file can tie a field to it.
pub view SurveyField(marks: [Mark]) {
  <CodeField
    id="survey"
    aria-label="Survey rows"
    placeholder="0    0    0\n300  2.5  48\n330  4.8  51"
    indent="\t"
    marks={marks}
    value={edit @text}
  />
}
