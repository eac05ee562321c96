// Shows the lines of a log around a few chosen ones. A log can be too long to keep whole, so the
// lines are chosen first, and then picked out of a second reading.
import printf

// How many lines are shown on each side of a chosen one.
const context = 2

pub type Excerpts {
  is_wanted: List<Bool>,
  kept: Text = "",
  // Line n is `kept[ends[n - 1]..ends[n]]`, which is empty if it wasn't wanted.
  ends: List<Int> = [0],
}

pub fn Excerpts.new(line_count: Size) -> Excerpts {
  Excerpts { is_wanted: List.filled(line_count + 1, false) }
}

// The numbers of the lines to show, in order.
fn around(chosen: [Int], line_count: Int) -> List<Int> {
  var lines = List<Int>()
  for line in chosen {
    for near in max(line - context, 1)..=min(line + context, line_count) { lines.push(near) }
  }

  lines.sort()
  lines.dedup()
  lines
}

pub fn Excerpts.want(edit self, chosen: [Int]) {
  for line in around(chosen, @is_wanted.size - 1) { @is_wanted[line] = true }
}

// Takes each line of the log in turn. The log of a run that's still going may have grown.
pub fn Excerpts.add_line(edit self, line: [u8]) {
  is_wanted = @is_wanted.get(@ends.size) else return
  if is_wanted { @kept.add(printf.replace_control_chars(line.utf8_lossy())) }
  @ends.push(@kept.size)
}

// Each line has its number, and the chosen ones have a mark.
pub fn Excerpts.show(self, chosen: [Int]) -> Text {
  lines = around(chosen, @ends.size - 1)
  width = "{@ends.size - 1}".size
  var shown = ""
  for index, line in lines {
    if index > 0 and lines[index - 1] != line - 1 { shown.add("    ...\n") }
    mark = if chosen.has(line) { ">" } else { " " }
    number = "{line}".pad_start(width)
    shown.add("  {mark} {number}  {@kept[@ends[line - 1]..@ends[line]]}\n")
  }

  shown
}
