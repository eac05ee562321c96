// Shows part of a log whose twelve lines are the letters a to l.
fn excerpt(chosen: [Int]) -> List<Text> {
  var excerpts = Excerpts.new(12)
  excerpts.want(chosen)
  for letter in "a b c d e f g h i j k l".words() { excerpts.add_line(letter) }
  excerpts.show(chosen).lines().map(line => copy line.trim())
}

test "an excerpt stops at the log's ends, and marks what it leaves out" {
  expect excerpt([12, 1]) == [">  1  a", "2  b", "3  c", "...", "10  j", "11  k", "> 12  l"]
}

test "lines that are near each other share their context" {
  expect excerpt([5, 4, 5]) == ["2  b", "3  c", ">  4  d", ">  5  e", "6  f", "7  g"]
}

test "a damaged line can't reach the terminal, and a line that was added later is ignored" {
  var excerpts = Excerpts.new(1)
  excerpts.want([1])
  excerpts.add_line([0x1b, 'x', 0xff])
  excerpts.add_line("later")
  expect excerpts.show([1]) == "  > 1  \u{fffd}x\u{fffd}\n"
}
