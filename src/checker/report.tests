// These tests compare the whole checker, from a log's text to its report, with a slow model that
// looks at the floor once every microsecond.
import records/events
import records/floor as floors

// The ramp intersects both of the others, which only touch.
const docks = floors.parse("dock 0 0 4 4\nramp 3 0 9 4\nyard 4 0 9 9")

type Place = dock | ramp | yard
type Number = u8 where 1 <= it <= 2
type Lease = u8 where it <= 6

type Step =
  | tick
  | grant(vehicle: Number, ticket: Number, place: Place, lease: Lease)
  | release(vehicle: Number, ticket: Number, place: Place)
  | move(vehicle: Number, place: Place)  // It enters, or exits if it's inside.
  | restart(vehicle: Number)
  | stop(vehicle: Number)     // It may still move, but it's never restarted.
  | freeze(vehicle: Number?)  // It, or else the controller, is paused, or resumed if it's paused.

data Ticket { vehicle: Int, life: Int, number: Int, place: Place }

type Model {
  lines: List<Text> = [
    "0 runner begin 42 x",
    "0 controller.1 start",
    "0 v1.1 start",
    "0 v2.1 start",
  ],
  now: Int = 1,
  lives: List<Int> = [1, 1],
  expiries: List<(Ticket, Int)> = [],
  released: Set<Ticket> = Set(),
  inside: Set<(Int, Place)> = Set(),
  just_entered: Set<(Int, Place)> = Set(),
  stopped: Set<Int> = Set(),
  // Where a stopped vehicle has had no grant. That's a trespass if it lives to log its exit.
  overdue: Set<(Int, Place)> = Set(),
  paused: Set<Text> = Set(),
  has_entry: Bool = false,
  has_conflict: Bool = false,
  has_trespass: Bool = false,
}

fn Model.name(self, vehicle: Int) -> Text { "v{vehicle}.{@lives[vehicle - 1]}" }

fn Model.log(edit self, text: Str) { @lines.push("{@now} {text}") }

fn Model.ticket(self, vehicle: Int, number: Int, place: Place) -> Ticket {
  Ticket { vehicle, life: @lives[vehicle - 1], number, place }
}

fn Model.tick(edit self) {
  held = @expiries
    .filter(((ticket, expires)) => @now < expires and not @released.has(ticket))
    .map(((ticket, _)) => (ticket.vehicle, ticket.place))
  for (a, here) in held {
    for (b, there) in held {
      if a != b and (here == there or here == :ramp) { @has_conflict = true }
    }
  }

  for spot in @inside.union(@just_entered) {
    if held.has(spot) { continue }
    if @stopped.has(spot.0) and not @just_entered.has(spot) {
      @overdue.add(spot)
    } else {
      @has_trespass = true
    }
  }

  @just_entered = Set()
  @now += 1
}

fn Model.apply(edit self, step: Step) {
  match step {
    :tick => @tick()
    :grant(vehicle, ticket, place, lease) => {
      @log("controller.1 grant {@name(vehicle)} {ticket} {place.name} {@now + lease}")
      @expiries.push((@ticket(vehicle, ticket, place), @now + lease))
    }
    :release(vehicle, ticket, place) => {
      @log("{@name(vehicle)} release {ticket} {place.name}")
      @released.add(@ticket(vehicle, ticket, place))
    }
    :move(vehicle, place) => if @inside.has((vehicle, place)) {
      @log("{@name(vehicle)} exit {place.name}")
      @inside.swap_remove((vehicle, place))
      if @overdue.has((vehicle, place)) { @has_trespass = true }
    } else {
      @log("{@name(vehicle)} enter {place.name}")
      @inside.add((vehicle, place))
      @just_entered.add((vehicle, place))
      @has_entry = true
    }
    :stop(vehicle) => if @stopped.add(vehicle) { @log("{@name(vehicle)} stop") }
    :restart(vehicle) => if not @stopped.has(vehicle) {
      @log("{@name(vehicle)} kill")
      @log("{@name(vehicle)} end signal 9")
      @inside.retain(((who, _)) => who != vehicle)
      @lives[vehicle - 1] += 1
      @log("{@name(vehicle)} start")
    }
    :freeze(vehicle) => {
      process = if vehicle is some(number) { @name(number) } else { "controller.1" }
      @log("{process} {if @paused.has(process) { "resume" } else { "pause" }}")
      if @paused.has(process) { @paused.swap_remove(process) } else { @paused.add(process) }
    }
  }
}

fn play(steps: [Step]) -> Model {
  var model = Model {}
  for step in steps { model.apply(step) }
  for process in [model.name(1), model.name(2), "controller.1"] { model.log("{process} end gone") }
  model.log("runner finish")
  model.inside = Set()
  model.tick()
  model
}

fn report_on(lines: [Text]) -> (Verdict, Text) {
  var report = ""
  verdict = check(
    docks,
    each => for line in lines { each(line, true) },
    bytes => report.add(bytes.utf8_lossy()),
  )
  (verdict, report)
}

// Each finding has the seed, and marks some lines, which it shows as the log has them.
fn expect_evidence(report: Str, lines: [Text]) {
  parts = report.split_text("\n\n").list()
  for finding in parts[..parts.size - 1] {
    expect finding.cut(' ').1?.starts_with("(seed 42): ") == true
    marked = finding.lines().filter_map(line => line.strip_prefix("  > "))
    expect not marked.is_empty() or finding.contains("no vehicle entered")
    for line in marked {
      (number, text) = line.trim_start().cut_text("  ")
      expect text == lines[(number.to_int() else panic("not a line's number")) - 1]
    }
  }
}

fn expect_agreement(steps: [Step]) -> Verdict {
  model = play(steps)
  (verdict, report) = report_on(model.lines)
  expect report.contains("CONFLICT") == model.has_conflict
  expect report.contains("TRESPASS") == model.has_trespass
  expect report.contains("DOUBT") == not model.has_entry
  expect (verdict == :unsafe) == (model.has_conflict or model.has_trespass)
  expect report.contains("\n{verdict.text}: ")
  expect_evidence(report, model.lines)
  verdict
}

test "a report agrees with the model" (steps: List<Step>) { _ = expect_agreement(steps) }

// A report's conflicts and trespasses, without their excerpts or what they say of pauses.
fn violations_in(lines: [Text]) -> List<Text> {
  report_on(lines).1
    .lines()
    .filter(line => {
      line.words().first() is some("CONFLICT" | "TRESPASS" | "It" | "The")
        or line.contains(" held ")
    })
    .map(line => copy line)
}

type Stray = pause | resume

test "pause and resume lines change no violation, even where they make no sense" (
  steps: List<Step>,
  strays: List<(Size, Stray)>,
) {
  plain = play(steps.filter(step => step is not :freeze(_))).lines
  var lines = play(steps).lines
  for (place, stray) in strays {
    near = lines[1 + place / 7 % (lines.size - 2)].words().list()
    line = "{near[0]} {near[1]} {stray.name}"
    lines.insert(place % (lines.size + 1), line)
  }

  expect violations_in(lines) == violations_in(plain)
}

// v1 renews its grant and is killed in the dock, and v2 takes the ramp just as that runs out.
const close_call: List<Step> = [
  :grant(1, 1, :dock, 2),
  :move(1, :dock),
  :tick,
  :grant(1, 1, :dock, 2),
  :tick,
  :restart(1),
  :tick,
  :grant(2, 1, :ramp, 6),
  :move(2, :ramp),
  :tick,
  :move(2, :ramp),
  :release(2, 1, :ramp),
  :grant(1, 1, :yard, 1),
]

expect expect_agreement(close_call) == :safe

// Random runs are seldom safe, so this keeps to the edge of one that is.
test "so does the report on a safe run with one step more or fewer" (step: Step?) {
  at = each(0..close_call.size)
  var steps = copy close_call
  if step is some(extra) { steps.insert(at, extra) } else { _ = steps.remove(at) }
  _ = expect_agreement(steps)
}

test "no log is safe with one of its lines repeated after the end of that line's process" {
  var lines = play(close_call).lines
  line = copy lines[each(1..lines.size - 1)]
  process = line.words().list()[1]
  end = lines.find_where(other => other.contains(" {process} end ")) else panic("it has no end")
  lines.insert(each(end + 1..=lines.size), line)
  expect report_on(lines).0 != :safe
}

test "no log is safe if it's cut short at any byte" {
  text = play(close_call).lines.join("\n")
  expect report_on(text[..each(0..text.size)].lines().map(line => copy line)).0 != :safe
}

// The lines of a report that aren't excerpts.
fn words_of(report: Str) -> List<Text> {
  report.lines()
    .filter(line => not line.starts_with("   ") and not line.starts_with("  > "))
    .map(line => copy line)
}

test "cover text changes only a report's excerpts, and adds its count" (
  steps: List<Step>,
  top: List<Text>,
  bottom: List<Text>,
) {
  plain = play(each(steps, close_call)).lines
  lines = top + plain + bottom
  (verdict, report) = report_on(lines)

  // What's typed may happen to be an entry, which is damage.
  if (top + bottom).any(line => events.parse(line, docks) is not none) {
    expect verdict != :safe
    return
  }

  var expected = words_of(report_on(plain).1)
  count = top.size + bottom.size
  if count > 0 {
    expected.insert(expected.size - 3, "Skipped {count.with_noun("line")} of cover text.")
  }

  expect verdict == report_on(plain).0 and words_of(report) == expected
  expect_evidence(report, lines)
}

table Line | words: Str {
  begin    | "0 runner begin 42 x"
  finish   | "9 runner finish"
  note     | "5 runner note a"
  typed    | "Signed off"
}

fn is_cover_text(lines: [Line], index: Int) -> Bool {
  above = lines[..index]
  is_at_top = lines.has(:begin) and not above.has(:begin)
  is_at_bottom = above.last_where(line => line is :begin | :finish) == :finish
  lines[index] == :typed and (is_at_top or is_at_bottom)
}

test "in any order of lines, typed text is skipped or else doubted, as the model says" (
  lines: List<Line>,
) {
  report = report_on(lines.map(line => copy line.words)).1
  var skipped = 0, doubted = List<Int>()
  for index, line in lines {
    if is_cover_text(lines, index) {
      skipped += 1
    } else if line == :typed {
      doubted.push(index + 1)
    }
  }

  expect report.lines().filter(line => line.starts_with("Skipped ")).join("")
    == if skipped == 0 { "" } else { "Skipped {skipped.with_noun("line")} of cover text." }

  var unread = List<Int>()
  for finding in report.split_text("\n\n") {
    for marked in finding.lines().filter_map(line => line.strip_prefix("  > ")) {
      number = marked.words().first()?.to_int() else panic("not a line's number")
      expect not is_cover_text(lines, number - 1)
      if finding.contains("a line can't be read") { unread.push(number) }
    }
  }

  expect unread == doubted
}

test "no line of a safe log passes for cover text if it's moved or copied outside" {
  var lines = play(close_call).lines
  index = each(1..lines.size - 1)
  line = if each(true, false) { lines.remove(index) } else { copy lines[index] }
  outside: List<Text> = ["Build 4", line, "Signed off"]
  expect report_on(each(outside + lines, lines + outside)).0 != :safe
}

test "a second beginning isn't cover text" {
  expect report_on(play(close_call).lines + ["0 runner begin 2 "]).0 == :inconclusive
}

test "a safe log doesn't hide an unsafe one that's joined to it" {
  safe = play(close_call).lines
  unsafe = play([:move(1, :yard)]).lines
  expect report_on(each(safe + unsafe, unsafe + safe, safe + unsafe[1..])).0 == :unsafe
}

test "no log is free of doubt once a kill line is deleted or doubled" (steps: List<Step>) {
  var lines = play(close_call + steps).lines
  kills = lines.filter(line => line.ends_with(" kill"))
  kill = kills[each(0, kills.size - 1)]
  index = lines.find(kill) else panic("it came from there")
  if each(true, false) { _ = lines.remove(index) } else { lines.insert(index, kill) }
  expect report_on(lines).1.contains("DOUBT")
}

type Act = begin | start | kill | stop | end | finish
type Name = controller | v1 | v2
type Small = Int where 0 <= it <= 3

// One of the runner's lines. Only its time matters if it's `begin` or `finish`.
data Deed { at: Small, name: Name, life: Small, act: Act }

fn Deed.line(self) -> Text {
  match @act {
    :begin => "{@at} runner begin 42 x"
    :finish => "{@at} runner finish"
    :end => "{@at} {@name.name}.{@life} end gone"
    :start | :kill | :stop => "{@at} {@name.name}.{@life} {@act.name}"
  }
}

fn Deed.doubt(self, above: [Deed], below: [Deed]) -> Text? {
  own = above.filter(it => (it.name, it.life) == (@name, @life)).map(it => it.act)
  previous = above.filter(it => (it.name, it.life + 1) == (@name, @life)).map(it => it.act)
  match @act {
    :start if @life > 1 and not (previous.has(:kill) and previous.has(:end)) =>
      "{@name.name}.{@life} started out of turn"
    :kill | :stop if own.has(:kill) or own.has(:stop) =>
      "{@name.name}.{@life} was killed or stopped twice"
    :begin if below.any(it => it.act == :start and it.at < @at) => "the run begins too late"
    :finish if above.any(it => it.act == :end and it.at > @at) => "the run finishes too early"
    else => none
  }
}

test "in any order, the runner's lines are doubted once each, as the model says" (
  deeds: List<Deed>,
) {
  var expected = List<(Text, Int)>()
  for index, deed in deeds {
    if deed.doubt(deeds[..index], deeds[index + 1..]) is some(reason) {
      expected.push((reason, index + 1))
    }
  }

  var doubted = List<(Text, Int)>()
  for finding in report_on(deeds.map(deed => deed.line())).1.split_text("\n\n") {
    reason = finding.cut('\n').0.cut_text("): ").1 else continue
    if ["of turn", "stopped twice", "too late", "too early"].any(end => reason.ends_with(end)) {
      for marked in finding.lines().filter_map(line => line.strip_prefix("  > ")) {
        doubted.push(
          (copy reason, marked.words().first()?.to_int() else panic("not a line's number"))
        )
      }
    }
  }

  expect doubted == expected
}
