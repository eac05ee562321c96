import records/floor as floors
import ./history { Reader }

// The conflicts and trespasses in a log that begins with this line 1.
fn violations(log: Str) -> List<Finding> {
  floor = floors.parse("dock 0 0 4 4\nramp 3 0 9 4\nyard 4 0 9 9")
  var reader = Reader.new(floor)
  for line in "1000000 runner begin 7 x\n{log}".lines() { reader.add_line(line, has_ending: true) }
  find_all(reader.close()).filter(finding => finding.kind != :doubt)
}

const killed_in_dock = """
  2000000 controller.1 grant v1.1 1 dock 5000000
  2100000 v1.1 enter dock
  2500000 v1.1 kill
  2500900 v1.1 end killed
  """

test "a killed vehicle holds its zone until the grant expires" {
  expect violations("{killed_in_dock}\n5000000 controller.1 grant v2.1 1 ramp 8000000").is_empty()

  text = """
    v1.1 and v2.1 held the same floor from 3.999999s to 4.000000s
      v1.1 held dock from 1.000000s until its grant expired at 4.000000s. It was killed at 1.500000s.
      v2.1 held ramp from 3.999999s until its grant expired at 7.000000s.
    """
  expect violations("{killed_in_dock}\n4999999 controller.1 grant v2.1 1 ramp 8000000")
    == [Finding { kind: :conflict, text, lines: [2, 4, 6] }]
}

test "restarting the vehicle doesn't free its zone, whatever it says" {
  expect violations("""
    {killed_in_dock}
    2600000 v1.2 start
    2700000 v1.2 release 1 dock
    3000000 controller.1 grant v2.1 1 dock 6000000
    """)
      .map(finding => finding.kind)
    == [:conflict]
}

test "a release that the runner read late still counts from its own time" {
  expect violations("""
    2000000 controller.1 grant v1.1 1 dock 5000000
    3000001 controller.1 grant v2.1 1 dock 6000000
    3000000 v1.1 release 1 dock
    """)
    .is_empty()
}

test "a conflict points to a restart of the controller" {
  [finding] = violations("""
    2000000 controller.1 grant v1.1 1 dock 5000000
    2500000 controller.2 start
    3000000 controller.2 grant v2.1 1 dock 6000000
    3500000 v1.1 release 1 dock
    """)
    else panic("expected one")
  expect finding.text.contains("v1.1 held dock from 1.000000s until it released it at 2.500000s.")
  expect finding.text.ends_with("The controller restarted between the two grants, at 1.500000s.")
  expect finding.lines == [2, 5, 4, 3]
}

test "a vehicle that stays too long is shown with the grant that ran out" {
  text = """
    v1.1 was inside dock without a grant at 4.000000s
      It was inside from 1.100000s to 4.000001s.
      v1.1 held dock from 1.000000s until its grant expired at 4.000000s.
    """
  expect violations("""
    2000000 controller.1 grant v1.1 1 dock 5000000
    2100000 v1.1 enter dock
    5000001 v1.1 exit dock
    """)
    == [Finding { kind: :trespass, text, lines: [3, 4, 2] }]
}

test "a vehicle trespasses if it releases before it leaves, or enters another zone" {
  steps = each("3 v1.1 enter dock\n4 v1.1 release 1 dock\n5 v1.1 exit dock", "3 v1.1 enter ramp")
  expect violations("2 controller.1 grant v1.1 1 dock 9\n{steps}").map(finding => finding.kind)
    == [:trespass]
}

test "a vehicle that outstays its renewals is shown with the whole hold" {
  text = """
    v1.1 was inside dock without a grant at 6.000000s
      It was inside from 1.100000s to 6.000001s.
      v1.1 held dock from 1.000000s until its grant expired at 6.000000s.
    """
  expect violations("""
    2000000 controller.1 grant v1.1 1 dock 5000000
    2100000 v1.1 enter dock
    3000000 controller.1 grant v1.1 1 dock 6000000
    4000000 controller.1 grant v1.1 1 dock 7000000
    7000001 v1.1 exit dock
    """)
    == [Finding { kind: :trespass, text, lines: [3, 6, 2, 5] }]
}

type Digit = Int where 0 <= it <= 9
type Number = Int where 1 <= it <= 2
type Place = dock | yard

data Drawn { vehicle: Number, life: Number, place: Place, at: Digit, expires: Digit }

// Each grant has a ticket of its own. v1.1 is in the dock until they have all expired.
test "a trespass shows the last real hold to have begun, or else the last grant" (
  grants: List<Drawn>,
  entered: Digit,
) {
  var log = "100000{entered} v1.1 enter dock\n1000010 v1.1 exit dock"
  for ticket, grant in grants {
    log.add("\n100000{grant.at} controller.1 grant v{grant.vehicle}.{grant.life} {ticket}")
    log.add(" {grant.place.name} 100000{grant.expires}")
  }

  own = grants.filter(it => it.vehicle == 1 and it.place == :dock).sorted_by(it => it.at)
  var time: Int = entered
  while own.any(it => it.at <= time < it.expires) { time += 1 }
  begun = own.filter(it => it.at <= time)
  shown = begun.last_where(it => it.at < it.expires) else begun.last()

  [trespass] = violations(log).filter(it => it.kind == :trespass) else panic("expected one")
  expect trespass.text.lines().get(2) == shown.map(it => {
    "  v1.{it.life} held dock from 0.00000{it.at}s until its grant expired at 0.00000{it.expires}s."
  })
}

test "a restart counts as between two grants only if it's between the holds' first ones" {
  (time, is_between) = each((2500000, true), (3700000, false))
  [finding] = violations("""
    2000000 controller.1 grant v1.1 1 dock 5000000
    {time} controller.2 start
    3000000 controller.2 grant v1.1 1 dock 6000000
    3500000 controller.2 grant v2.1 1 dock 6500000
    4000000 controller.2 grant v2.1 1 dock 7000000
    """)
    else panic("expected one")
  expect finding.text.contains("The controller restarted between the two grants") == is_between
}

test "holds that begin at the same time are reported in the log's order" {
  expect violations("""
    2000000 controller.1 grant v2.1 1 dock 5000000
    2000000 controller.1 grant v1.1 1 dock 5000000
    """)
      .map(finding => finding.lines)
    == [[2, 3]]
}

// What the log's one violation says of pauses, with the times in microseconds since the run began.
fn named_pauses(log: Str) -> List<Text> {
  [finding] = violations(log) else panic("expected one")
  finding.text.lines()
    .filter(line => line.contains(" was paused "))
    .map(line => line.trim().replace(" was paused", "").replace("0.000", "").replace("s", ""))
}

// The first hold begins at 200, and the conflict at 500.
const conflict_at_500 = """
  1000200 controller.1 grant v1.1 1 dock 1000900
  1000500 controller.1 grant v2.1 1 ramp 1000900
  """

test "a pause is named if it began by the violation's start, and outlasted its first hold's" {
  (from, to, is_named) =
    each((100, 200, false), (100, 201, true), (500, 600, true), (501, 600, false))
  process = each("v1.1", "v2.1", "controller.1")
  ending = each("resume", "kill", "end gone")
  lines = "1000{from} {process} pause\n1000{to} {process} {ending}"
  expect named_pauses("{conflict_at_500}\n{lines}")
    == if is_named { ["{process} from {from} to {to}."] } else { List<Text>() }
}

test "only the controller's latest pause is named, whichever process had it" {
  expect named_pauses("""
    {conflict_at_500}
    1000400 controller.2 pause
    1000300 controller.3 pause
    1000250 controller.1 pause
    1000450 controller.2 resume
    1000300 v3.1 pause
    1000300 v1.2 pause
    """)
    == ["controller.2 from 400 to 450."]
}

test "pauses are named in order of beginning, and then in the log's order" {
  (a, b) = each(("v1.1", "controller.1"), ("controller.1", "v1.1"))
  lines = "1000400 {a} pause\n1000400 {b} pause\n1000300 v2.1 pause"
  expect named_pauses("{conflict_at_500}\n{lines}")
    == ["v2.1 from 300 on.", "{a} from 400 on.", "{b} from 400 on."]
}

test "a pause that's a doubt isn't named, and doesn't move the one that is" {
  expect named_pauses("""
    {conflict_at_500}
    1000300 v1.1 pause
    1000310 v2.1 kill
    1000320 v2.1 pause
    1000330 v1.1 pause
    1000340 v1.1 resume
    1000350 v1.1 resume
    """)
    == ["v1.1 from 300 to 340."]
}

test "a trespass on an earlier process's hold names the pauses of both processes" {
  expect named_pauses("""
    1000100 controller.1 grant v1.1 1 dock 1000500
    1000200 v1.1 pause
    1000250 v1.1 kill
    1000300 v1.2 enter dock
    1000400 v1.2 pause
    1000600 v1.2 resume
    1000700 v1.2 exit dock
    """)
    == ["v1.1 from 200 to 250.", "v1.2 from 400 to 600."]
}

test "a trespass with no hold names a pause only if it outlasted the entry" {
  (to, named) = each((300, List<Text>()), (301, ["v1.1 from 200 to 301."]))
  expect named_pauses("1000200 v1.1 pause\n1000300 v1.1 enter dock\n1000{to} v1.1 resume") == named
}

test "a trespass names a pause that came before its hold, but during its stay" {
  expect named_pauses("""
    1000100 controller.1 grant v1.1 1 dock 1000400
    1000200 v1.1 enter dock
    1000210 v1.1 pause
    1000220 v1.1 resume
    1000300 controller.1 grant v1.1 2 dock 1000500
    1000600 v1.1 exit dock
    """)
    == ["v1.1 from 210 to 220."]
}
