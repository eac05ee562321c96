// The warehouse floor, and its zones.
pub module

// A rectangle that includes its left and top edges, but not its right and bottom ones.
pub data Area { left: i32, top: i32, right: i32, bottom: i32 } where left < right and top < bottom

// `number` is the zone's position in its floor's list.
pub data Zone { number: Size, area: Area }

pub type Floor { pub readonly zones: List<Zone>, names: List<Text>, numbers: Map<Text, Size> }
  where zones.size == names.size
  claim every number, zone in @zones { zone.number == number }

pub type FloorError = no_zones | bad_line(Int) | repeated_name(Int)

pub FloorError is Shown {
  fn text(self) -> LogLine {
    match self {
      :no_zones => "it has no zones"
      :bad_line(line) =>
        "line {line}: expected NAME LEFT TOP RIGHT BOTTOM, with LEFT < RIGHT and TOP < BOTTOM"
      :repeated_name(line) => "line {line}: another zone has that name"
    }
  }
}

pub spec fn Area.has_point(self, x: Int, y: Int) -> Bool {
  @left <= x < @right and @top <= y < @bottom
}

pub fn Area.intersects(self, other: Area) -> Bool {
  claim result == any x: Int {
    any y: Int { @has_point(x, y) and other.has_point(x, y) }
  }

  spec x = max(@left, other.left)
  spec y = max(@top, other.top)
  is_shared =
    @left < other.right and other.left < @right and @top < other.bottom and other.top < @bottom
  prove is_shared == (@has_point(x, y) and other.has_point(x, y))
  is_shared
}

pub spec fn Floor.has(self, zone: Zone) -> Bool { @zones.get(zone.number) == zone }

pub fn Floor.find(self, name: Str) -> Zone? {
  claim if result is some(zone) { @has(zone) }

  @zones[try @numbers.get(name)]
}

pub fn Floor.name(self, zone: Zone) -> Str { @names[zone.number] }

fn parse_coordinate(word: Str) -> i32? { i32.of(try word.to_int()) }

fn parse_area(words: [Str]) -> Area? {
  [some(left), some(top), some(right), some(bottom)] = words.map(parse_coordinate) else return none
  if left < right and top < bottom { Area { left, top, right, bottom } } else { none }
}

// Reads a line for each zone, such as `dock 0 0 40 25`. A # begins a comment.
pub fn parse(text: Str) -> Floor fails FloorError {
  var zones = List<Zone>(), names = List<Text>(), numbers = Map<Text, Size>()
  for index, line in text.lines() {
    words = line.cut('#').0.words().list()
    name = words.first() else continue
    area = parse_area(words[1..]) else fail FloorError.bad_line(index + 1)
    if numbers.has(name) { fail FloorError.repeated_name(index + 1) }

    numbers[name] = zones.size
    zones.push(Zone { number: zones.size, area })
    names.push(name)
  }

  if zones.is_empty() { fail FloorError.no_zones }
  Floor { zones, names, numbers }
}

// The floor that's used when none is given: a grid of crossings, joined by lanes that reach a
// little way into the crossing at each end.
pub fn default_text() -> Text {
  columns = 8
  rows = 6
  var text = "# NAME LEFT TOP RIGHT BOTTOM\n"
  for row in 0..rows {
    for column in 0..columns {
      place = "{Char('A' + u8(column))}{row + 1}"
      x = column * 10
      y = row * 10
      text.add("{place} {x} {y} {x + 4} {y + 4}\n")
      if column < columns - 1 { text.add("{place}-east {x + 3} {y + 1} {x + 11} {y + 3}\n") }
      if row < rows - 1 { text.add("{place}-south {x + 1} {y + 3} {x + 3} {y + 11}\n") }
    }
  }

  text
}
