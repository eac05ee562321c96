fn meet(floor: Floor, a: Str, b: Str) -> Bool {
  first = floor.find(a) else panic("no such zone")
  second = floor.find(b) else panic("no such zone")
  first.area.intersects(second.area)
}

test "zones that only touch don't intersect" {
  floor = parse("a 0 0 4 4\nside 4 0 8 4\ncorner 4 4 8 8\nover 3 3 5 5\ninside 1 1 2 2")
  expect not meet(floor, "a", "side") and not meet(floor, "a", "corner")
  expect meet(floor, "a", "a") and meet(floor, "a", "over") and meet(floor, "a", "inside")
}

test "comments and blank lines are skipped" {
  floor = parse("# The docks\n\n  dock -5 0 5 2  # the only one\r\n")
  expect floor.zones == [Zone { number: 0, area: Area { left: -5, top: 0, right: 5, bottom: 2 } }]
  expect floor.name(floor.zones[0]) == "dock" and floor.find("Dock") is none
}

test "a zone needs four coordinates that enclose some floor" {
  line =
    each("b", "b 0 0 1", "b 0 0 1 1 1", "b 0 0 x 1", "b 0 0 0 1", "b 0 2 1 1", "b 0 0 1 3000000000")
  expect parse("a 0 0 1 1\n{line}") fails FloorError.bad_line(2)
}

expect parse("a 0 0 1 1\na 2 2 3 3") fails FloorError.repeated_name(2)
expect parse("# nothing\n") fails FloorError.no_zones

test "on the default floor, a lane intersects its two crossings and no other lane" {
  floor = parse(default_text())
  expect floor.zones.size == 130
  expect meet(floor, "A1-east", "A1") and meet(floor, "A1-east", "B1")
  expect not meet(floor, "A1-east", "A1-south") and not meet(floor, "A1-east", "B1-east")
}
