// These tests cut, repeat, drop and shuffle the lines of generated logs, and expect doubts.
import ./model { Step, close_call, play }
import ./printed { marked_lines, report_on }

test "no log is safe with one of its lines repeated after the end of that line's process" {
  var lines = play(close_call).lines
  line = copy lines[each(1..lines.size - 1)]
  process = line.words().list()[1]
  end = lines.find_where(other => other.contains(" {process} end ")) else panic("it has no end")
  lines.insert(each(end + 1..=lines.size), line)
  expect report_on(lines).0 != :safe
}

test "no log is safe if it's cut short at any byte" {
  text = play(close_call).lines.join("\n")
  expect report_on(text[..each(0..text.size)].lines().map(line => copy line)).0 != :safe
}

test "no log is free of doubt once a kill line is deleted or doubled" (steps: List<Step>) {
  var lines = play(close_call + steps).lines
  kills = lines.filter(line => line.ends_with(" kill"))
  kill = kills[each(0, kills.size - 1)]
  index = lines.find(kill) else panic("it came from there")
  if each(true, false) { _ = lines.remove(index) } else { lines.insert(index, kill) }
  expect report_on(lines).1.contains("DOUBT")
}

type Act = begin | start | kill | stop | end | finish
type Name = controller | v1 | v2
type Small = Int where 0 <= it <= 3

// One of the runner's lines. Only its time matters if it's `begin` or `finish`.
data Deed { at: Small, name: Name, life: Small, act: Act }

fn Deed.line(self) -> Text {
  match @act {
    :begin => "{@at} runner begin 42 x"
    :finish => "{@at} runner finish"
    :end => "{@at} {@name.name}.{@life} end gone"
    :start | :kill | :stop => "{@at} {@name.name}.{@life} {@act.name}"
  }
}

fn Deed.doubt(self, above: [Deed], below: [Deed]) -> Text? {
  own = above.filter(it => (it.name, it.life) == (@name, @life)).map(it => it.act)
  previous = above.filter(it => (it.name, it.life + 1) == (@name, @life)).map(it => it.act)
  match @act {
    :start if @life > 1 and not (previous.has(:kill) and previous.has(:end)) =>
      "{@name.name}.{@life} started out of turn"
    :kill | :stop if own.has(:kill) or own.has(:stop) =>
      "{@name.name}.{@life} was killed or stopped twice"
    :begin if below.any(it => it.act == :start and it.at < @at) => "the run begins too late"
    :finish if above.any(it => it.act == :end and it.at > @at) => "the run finishes too early"
    else => none
  }
}

test "in any order, the runner's lines are doubted once each, as the model says" (
  deeds: List<Deed>,
) {
  var expected = List<(Text, Int)>()
  for index, deed in deeds {
    if deed.doubt(deeds[..index], deeds[index + 1..]) is some(reason) {
      expected.push((reason, index + 1))
    }
  }

  var doubted = List<(Text, Int)>()
  for finding in report_on(deeds.map(deed => deed.line())).1.split_text("\n\n") {
    reason = finding.cut('\n').0.cut_text("): ").1 else continue
    if ["of turn", "stopped twice", "too late", "too early"].any(end => reason.ends_with(end)) {
      for marked in marked_lines(finding) { doubted.push((copy reason, marked.number)) }
    }
  }

  expect doubted == expected
}
