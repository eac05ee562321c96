// Gathers what happened in a run from its log, one line at a time.
import printf
import records/events { Entry, Source, Time, VehicleId }
import records/floor { Floor }
import ./bounds { Bounds }
import ./doubts { Doubt }
import ./holds { Grant, Release, Request, is_held, is_released, is_same_ticket }
import ./marks { Mark }
import ./pauses { PauseTracker, Pauses }
import ./roster { Roster }
import ./rules { has_only_cover_text, holds_zone, is_undamaged, is_whole, log_grants, log_releases }
import ./trespasses { Stay }
import ./turns
import ./whereabouts { Whereabouts, are_stays_of, has_stay, is_inside }

pub data Run { seed: u64, options: Text, began: Time }

const unreadable = "a line can't be read"

// What a whole log says. Only a Reader can make one.
pub type History {
  pub readonly floor: read Floor,
  pub readonly run: Run?,
  pub readonly grants: List<Grant>,
  pub readonly releases: List<Release>,
  pub readonly stays: List<Stay>,
  pub readonly roster: Roster,
  pub readonly controller_starts: List<Mark>,
  pub readonly pauses: Pauses,
  pub readonly vehicle_pause_lines: Int,
  pub readonly controller_pause_lines: Int,
  pub readonly doubts: List<Doubt>,
  pub readonly line_count: Size,
  pub readonly cover_line_count: Size,
  pub readonly log: ProofOnly<List<Entry>>,
  pub readonly text_places: ProofOnly<List<Int>>,
}
  // No grant, release or stay is lost or made up in reading.
  claim every request: Request {
    every time: Int {
      is_held(request, time, @grants, @releases) == holds_zone(@log, request, time)
    }
  }
  claim are_stays_of(@stays, @log)
  claim every grant in @grants { @floor.has(grant.request.zone) }
  claim @doubts.is_empty() == is_whole(@log, @text_places, @line_count)
  claim if @doubts.is_empty() { @cover_line_count == @line_count - @log.size }

// Where the next line is: above any `begin` or `finish`, after a `begin`, or after a `finish`.
type Section = above | inside | below

// How far the log reaches, leaving out the lines that are or may be cover text.
data Extent { last_line: Int = 0, has_finish: Bool = false, line_after_finish: Int? = none }

fn Extent.add(edit self, line: Int) {
  @last_line = line
  if @has_finish and @line_after_finish is none { @line_after_finish = line }
}

// What the lines so far say.
pub type Reader {
  pub readonly floor: read Floor,
  run: Run? = none,
  grants: List<Grant> = [],
  releases: List<Release> = [],
  controller_starts: List<Mark> = [],
  doubts: List<Doubt> = [],
  pub readonly line_count: Size = 0,
  cover_line_count: Size = 0,
  section: Section = :above,
  // The lines of text that will be cover text if a `begin` comes, and otherwise doubts.
  undecided_lines: List<Int> = [],
  extent: Extent = Extent {},
  bounds: Bounds = Bounds.new(),
  roster: Roster = Roster.new(),
  whereabouts: Whereabouts = Whereabouts.new(),
  pauses: PauseTracker = PauseTracker.new(),
  // The entries on the lines that could be read.
  pub readonly log: ProofOnly<List<Entry>> = proof_only([]),
  // For each line that doesn't read as an entry, the number of entries above it.
  pub readonly text_places: ProofOnly<List<Int>> = proof_only([]),
}
  claim @roster.log == @log and @whereabouts.log == @log and @pauses.log == @log
  claim @bounds.log == @log
  claim @log.size + @text_places.size <= @line_count
  claim every place in @text_places { 0 <= place <= @log.size }
  claim every grant in @grants { @floor.has(grant.request.zone) }
  claim every request: Request {
    every time: Int {
      has_grant(@grants, request, time) == log_grants(@log, request, time)
    }
  }
  claim every request: Request {
    every time: Int {
      is_released(request, time, @releases) == log_releases(@log, request, time)
    }
  }
  claim (@run is none) == every entry in @log { entry.event is not :begin(_, _) }
  claim @extent.has_finish == any entry in @log { entry.event == :finish }
  claim (@section == :above) == (@run is none and not @extent.has_finish)
  claim if @section == :below { @extent.has_finish }
  claim if @extent.has_finish and @extent.line_after_finish is none {
    @section == :below and @log.last()?.event == :finish
  }
  claim if @run is not none { @undecided_lines.is_empty() }
  claim 0 <= @extent.last_line
    and (@extent.last_line == 0) == (@log.is_empty() and @doubts.is_empty())
  claim if @doubts.is_empty() {
    @cover_line_count + @undecided_lines.size == @text_places.size
  }
  // A missing beginning or a line after the run's end only joins the doubts in `close`.
  claim (has_only_cover_text(@log, @text_places, @line_count) and is_undamaged(@log))
    == (@doubts.is_empty()
      and (@run is not none or @log.is_empty())
      and @extent.line_after_finish is none)

spec fn has_grant(grants: [Grant], request: Request, time: Int) -> Bool {
  any grant in grants {
    is_same_ticket(grant.request, request) and grant.at <= time < grant.expires
  }
}

pub fn Reader.new(floor: Floor) -> Reader {
  claim result.line_count == 0 and identical(result.floor, floor)

  Reader { floor }
}

// One process's lines have to come in order, but it doesn't matter how the processes' are mixed.
// Without its line ending, "enter A1" may be the start of "enter A1-east". Only `finish` can't be
// the start of something else.
pub fn Reader.add_line(edit self, line: [u8], has_ending: Bool) {
  claim @line_count == old @line_count + 1
  claim if line.utf8() is some(text)
      and events.parse(text, @floor) is some(entry)
      and (has_ending or entry.event == :finish) {
    @log == old @log + [entry]
  } else {
    @log == old @log
  }

  claim @text_places
    == if line.utf8() is some(text) and events.parse(text, @floor) is not none {
      old @text_places
    } else {
      old @text_places + [@log.size]
    }

  parsed = if line.utf8() is some(text) { events.parse(text, @floor) } else { none }
  if parsed is some(entry) and (has_ending or entry.event == :finish) { return @add(entry) }

  @line_count += 1
  if parsed is none { @text_places = proof_only(@text_places + [@log.size]) }

  // An entry is never cover text, or a second run or a misplaced grant could go unchecked.
  match @section {
    :above if parsed is none => @undecided_lines.push(@line_count)
    :below if parsed is none => @cover_line_count += 1
    else => {
      reason = if parsed is none { unreadable } else { "the last line may have been cut short" }
      @doubts.push(Doubt { reason, line: @line_count })
      @extent.add(@line_count)
    }
  }
}

fn Reader.add(edit self, entry: Entry) {
  proved require if entry.event is :grant(_, _, zone, _) { @floor.has(zone) }
  claim @log == old @log + [entry] and @line_count == old @line_count + 1
  claim @text_places == old @text_places

  Entry { at, source, event } = entry
  @log = proof_only(@log + [entry])
  @line_count += 1
  line = @line_count
  is_first = @extent.last_line == 0
  @extent.add(line)
  @doubts.append(@bounds.add(entry, line))

  // The roster takes the entry last, since the others ask it about the lines above.
  turn_problem = turns.problem_with(entry, @roster)
  move_problem = @whereabouts.add(entry, line, @roster)
  pause_problem = @pauses.add(entry, line, @roster)
  life_problem = @roster.add(entry, line)
  problems = [
    // Trouble is a doubt already, and the runner may log it after the process's end.
    if event is :trouble(_) { none } else { life_problem?.text },
    turn_problem?.text,
    move_problem?.text,
    pause_problem?.text,
  ]
  for problem in problems {
    if problem is some(text) { @doubts.push(Doubt { reason: "{source} {text}", line }) }
  }

  match event {
    :grant(holder, ticket, zone, expires) =>
      @grants.push(Grant { request: Request { holder, ticket, zone }, at, expires, line })
    // A process that has gone can't free its zones.
    :release(ticket, zone) => if life_problem != :after_end {
      request = Request { holder: vehicle_of(source), ticket, zone }
      @releases.push(Release { request, at, line })
    }
    :begin(seed, options) => {
      @section = :inside
      if @run is none {
        @run = Run { seed, options, began: at }
        @cover_line_count += @undecided_lines.size
        @undecided_lines = []
        if not is_first {
          @doubts.push(Doubt { reason: "the log has lines before the run's beginning", line })
        }
      } else {
        @doubts.push(Doubt { reason: "the log holds more than one run", line })
      }
    }
    :start => if source is :controller(_) { @controller_starts.push(Mark { at, line }) }
    :trouble(what) =>
      @doubts.push(Doubt { reason: "{source} {printf.replace_control_chars(what)}", line })
    :finish => {
      @section = :below
      @extent.has_finish = true
    }
    :enter(_) | :exit(_) | :kill | :stop | :pause | :resume | :end(_) | :note(_) => {}
  }
}

fn vehicle_of(source: Source) -> VehicleId {
  :vehicle(id) = source else panic("the parser takes this event only from a vehicle")
  id
}

// Call this after the last line.
pub fn Reader.close(take self) -> History {
  claim result.log == old @log and result.line_count == old @line_count
  claim result.text_places == old @text_places and identical(result.floor, old @floor)

  spec log = @log
  stays = (take @whereabouts).into_stays(@roster)
  var doubts = take @doubts
  for line in @undecided_lines { doubts.push(Doubt { reason: unreadable, line }) }
  doubts.sort_by_int(doubt => doubt.line else panic("each doubt so far is about one line"))
  if @run is none {
    doubts.push(Doubt { reason: "the log has no beginning", line: none })
  }

  if not @extent.has_finish or not @roster.have_all_ended() {
    line = if @extent.has_finish { @extent.last_line } else { @line_count }
    doubts.push(Doubt { reason: "the log stops before the run's end", line })
  }

  if @extent.line_after_finish is some(line) {
    doubts.push(Doubt { reason: "the log goes on after the run's end", line })
  }

  prove if stays.first() is some(stay) { is_inside(log, stay.vehicle, stay.zone, stay.from) } by {
    prove has_stay(stays, stays[0].vehicle, stays[0].zone, stays[0].from)
  }

  if stays.is_empty() {
    doubts.push(Doubt { reason: "no vehicle entered a zone, so nothing was tried", line: none })
  }

  History {
    floor: @floor,
    run: @run,
    grants: @grants,
    releases: @releases,
    stays,
    roster: @roster,
    controller_starts: @controller_starts,
    vehicle_pause_lines: @pauses.vehicle_lines,
    controller_pause_lines: @pauses.controller_lines,
    pauses: (take @pauses).into_pauses(),
    doubts,
    line_count: @line_count,
    cover_line_count: @cover_line_count,
    log: @log,
    text_places: @text_places,
  }
}
