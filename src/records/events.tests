import ./floor as floors

fn docks() -> Floor { floors.parse("dock 0 0 4 4\nramp 3 0 9 4") }

test "each kind of line reads back as it was written" {
  line = each(
    "1 runner begin 18446744073709551615 --vehicles 3",
    "2 controller.1 start",
    "3 controller.1 grant v7.2 15 ramp 900",
    "4 v7.2 enter ramp",
    "5 v7.2 exit ramp",
    "6 v7.2 release 15 ramp",
    "7 v7.2 note  two  spaces",
    "7 v7.2 note ",
    "7 v7.2 pause",
    "7 controller.1 resume",
    "8 v7.2 kill",
    "8 v7.2 stop",
    "8 controller.1 stop",
    "9 v7.2 end killed by signal 9",
    "10 runner trouble stopped early",
    "11 runner finish",
  )
  expect parse(line, docks())?.line(docks()) == "{line}\n"
}

test "a grant's fields are its holder, ticket, zone and expiry" {
  holder = VehicleId { number: 7, life: 2 }
  expect parse("3 controller.4 grant v7.2 15 ramp 900", docks())
    == Record { at: 3, source: :controller(4), event: :grant(holder, 15, docks().zones[1], 900) }
}

test "a line that isn't an event of its source is refused" {
  line = each(
    "",
    "4 v7.2",
    "-4 v7.2 enter ramp",
    "9223372036854775807 v7.2 enter ramp",
    "4 v7 enter ramp",
    "4 v7.2 enter roof",
    "4 v7.2 enter ramp dock",
    "4 v7.2 grant v7.2 15 ramp 900",
    "4 v7.2 finish",
    "4 controller.1 grant v7.2 15 ramp",
    "4 controller.1 release 15 ramp",
    "4 runner kill",
    "4 runner stop",
    "4 v7.2 stop now",
    "4 runner pause",
    "4 v7.2 resume now",
  )
  expect parse(line, docks()) is none
}

test "a child can't log what only the runner may" {
  text = each("start", "kill", "stop", "end exit code 0", "trouble none", "finish", "begin 1 x")
  expect parse_child_event(text, :controller(1), docks()) is none
}

test "a child can't log a pause or a resume" {
  source: Source = each(:controller(1), :vehicle(VehicleId { number: 7, life: 2 }))
  expect parse_child_event(each("pause", "resume"), source, docks()) is none
}

test "a note is one line, whatever it holds" (text: Text) {
  line = Record { at: 1, source: :controller(1), event: :note("{text}\n2 v1.1 kill") }.line(docks())
  [only] = line.lines() else panic("it's several lines")
  expect parse(only, docks())?.event is some(:note(_))
}

test "whatever the numbers are, a record reads back as itself" (
  at: Time,
  expires: Time,
  ticket: Size,
  number: Size,
  life: Size,
) {
  id = VehicleId { number, life }
  zone = docks().zones[each(0, 1)]
  records = [
    Record { at, source: :controller(number), event: :grant(id, ticket, zone, expires) },
    Record { at, source: :vehicle(id), event: :release(ticket, zone) },
    Record { at, source: :vehicle(id), event: :enter(zone) },
    Record { at, source: :vehicle(id), event: :exit(zone) },
    Record { at, source: :vehicle(id), event: :kill },
  ]
  for record in records {
    expect parse(record.line(docks()).trim_end(), docks()) == record
  }
}
