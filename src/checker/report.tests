// These tests compare the violations that the checker reports, from a log's text, with those of the
// slow model in model.tests.
import ./model { Step, close_call, play }
import ./printed { expect_evidence, report_on }

fn expect_agreement(steps: [Step]) -> Verdict {
  model = play(steps)
  (verdict, report) = report_on(model.lines)
  expect report.contains("CONFLICT") == model.has_conflict
  expect report.contains("TRESPASS") == model.has_trespass
  expect report.contains("DOUBT") == not model.has_entry
  expect (verdict == :unsafe) == (model.has_conflict or model.has_trespass)
  expect report.contains("\n{verdict.text}: ")
  expect_evidence(report, model.lines)
  verdict
}

test "a report agrees with the model" (steps: List<Step>) { _ = expect_agreement(steps) }

// A report's conflicts and trespasses, without their excerpts or what they say of pauses.
fn violations_in(lines: [Text]) -> List<Text> {
  report_on(lines).1
    .lines()
    .filter(line => {
      line.words().first() is some("CONFLICT" | "TRESPASS" | "It" | "The")
        or line.contains(" held ")
    })
    .map(line => copy line)
}

type Stray = pause | resume

test "pause and resume lines change no violation, even where they make no sense" (
  steps: List<Step>,
  strays: List<(Size, Stray)>,
) {
  plain = play(steps.filter(step => step is not :freeze(_))).lines
  var lines = play(steps).lines
  for (place, stray) in strays {
    near = lines[1 + place / 7 % (lines.size - 2)].words().list()
    line = "{near[0]} {near[1]} {stray.name}"
    lines.insert(place % (lines.size + 1), line)
  }

  expect violations_in(lines) == violations_in(plain)
}

expect expect_agreement(close_call) == :safe

// Random runs are seldom safe, so this keeps to the edge of one that is.
test "a report agrees with the model on a safe run with one step more or fewer" (step: Step?) {
  at = each(0..close_call.size)
  var steps = copy close_call
  if step is some(extra) { steps.insert(at, extra) } else { _ = steps.remove(at) }
  _ = expect_agreement(steps)
}
