// Follows where the run lies in the file: its `begin` and `finish` lines, the cover text around
// them, and any line that's out of place.
import records/events { Record }
import ./doubts { Doubt }
import ./rules { has_only_cover_text }

// Where the next line is: above any `begin` or `finish`, after a `begin`, or after a `finish`.
type Section = above | inside | below

pub type Layout {
  pub readonly line_count: Size = 0,
  pub readonly cover_line_count: Size = 0,
  section: Section = :above,
  has_begin: Bool = false,
  has_finish: Bool = false,
  // The lines of text that will be cover text if a `begin` comes, and otherwise doubts.
  undecided_lines: List<Int> = [],
  // These two leave out the lines that are or may be cover text.
  last_line: Int? = none,
  line_after_finish: Int? = none,
  pub readonly log: ProofOnly<List<Record>> = proof_only([]),
  // For each line that doesn't read as a record, the number of records above it.
  pub readonly text_places: ProofOnly<List<Int>> = proof_only([]),
}
  claim @log.size + @text_places.size <= @line_count
  claim every place in @text_places { 0 <= place <= @log.size }
  claim @has_begin == any record in @log { record.event is :begin(_, _) }
  claim @has_finish == any record in @log { record.event == :finish }
  claim (@section == :above) == (not @has_begin and not @has_finish)
  claim if @section == :below { @has_finish }
  claim if @log.last()?.event == :finish { @section == :below }
  claim if @has_finish and @line_after_finish is none { @log.last()?.event == :finish }
  claim if @has_begin { @undecided_lines.is_empty() }
  claim (@last_line is none) == (@line_count == @text_places.size)
  claim if has_only_cover_text(@log, @text_places, @line_count) {
    @cover_line_count + @undecided_lines.size == @text_places.size
  }

// The lines so far lack a `begin`, or go on after a `finish`, which isn't doubted until later.
pub spec fn Layout.owes_a_doubt(self) -> Bool {
  (not @has_begin and not @log.is_empty()) or @line_after_finish is not none
}

pub fn Layout.new() -> Layout {
  claim result.line_count == 0 and not result.owes_a_doubt()

  Layout {}
}

// Each line of the file goes to one of the next three methods, which returns any doubt about it.
pub fn Layout.add_record(edit self, record: Record) -> Doubt? {
  claim @log == old @log + [record] and @text_places == old @text_places
  claim @line_count == old @line_count + 1

  is_first = @last_line is none
  @add_log_line()
  @log = proof_only(@log + [record])
  line = @line_count
  match record.event {
    :begin(_, _) => {
      @section = :inside
      if @has_begin {
        return Doubt { reason: "the log holds more than one run", line }
      }

      @has_begin = true
      @cover_line_count += @undecided_lines.size
      @undecided_lines = []
      if not is_first {
        return Doubt { reason: "the log has lines before the run's beginning", line }
      }
    }
    :finish => {
      @section = :below
      @has_finish = true
    }
    else => {}
  }

  none
}

// Takes a line that reads as a record, but has no line ending. It's never cover text, or a
// misplaced grant could go unnoticed.
pub fn Layout.add_cut_line(edit self) -> Doubt {
  claim @log == old @log and @text_places == old @text_places
  claim @line_count == old @line_count + 1

  @add_log_line()
  Doubt { reason: "the last line may have been cut short", line: @line_count }
}

// Takes a line that doesn't read as a record.
pub fn Layout.add_text(edit self) -> Doubt? {
  claim @log == old @log and @text_places == old @text_places + [@log.size]
  claim @line_count == old @line_count + 1

  if @section == :inside { @add_log_line() } else { @line_count += 1 }
  @text_places = proof_only(@text_places + [@log.size])
  match @section {
    :above => @undecided_lines.push(@line_count)
    :inside => return unreadable(@line_count)
    :below => @cover_line_count += 1
  }

  none
}

// Counts a line that can't be cover text.
fn Layout.add_log_line(edit self) {
  @line_count += 1
  @last_line = @line_count
  if @has_finish and @line_after_finish is none { @line_after_finish = @line_count }
}

fn unreadable(line: Int) -> Doubt { Doubt { reason: "a line can't be read", line } }

// Call this after the last line. With no `begin` below it, the text at the top isn't cover text.
pub fn Layout.doubts_about_top_text(self) -> List<Doubt> { @undecided_lines.map(unreadable) }

// Call this after the last line. The run only ends once all of its processes have.
pub fn Layout.doubts_about_edges(self, have_all_ended: Bool) -> List<Doubt> {
  var found = List<Doubt>()
  if not @has_begin {
    found.push(Doubt { reason: "the log has no beginning", line: none })
  }

  if not @has_finish or not have_all_ended {
    line: Int? = if @has_finish { @last_line } else { @line_count }
    found.push(Doubt { reason: "the log stops before the run's end", line })
  }

  if @line_after_finish is some(line) {
    found.push(Doubt { reason: "the log goes on after the run's end", line })
  }

  found
}
