// Gathers what happened in a run from its log, one line at a time.
import printf
import records/events { Entry, Source, Time, VehicleId }
import records/floor { Floor }
import ./holds { Grant, Release, Request }
import ./roster { Roster }
import ./trespasses { Stay }
import ./whereabouts { Mark, Whereabouts }

pub data Run { seed: u64, options: Text, began: Time }

// A reason that the log can't show the run to be safe.
pub data Doubt { reason: Text, line: Int? }

// What a whole log says. Only a Reader can make one.
pub type History {
  pub readonly run: Run?,
  pub readonly grants: List<Grant>,
  pub readonly releases: List<Release>,
  pub readonly stays: List<Stay>,
  pub readonly kills: Map<Source, Mark>,
  pub readonly controller_starts: List<Mark>,
  pub readonly doubts: List<Doubt>,
  pub readonly line_count: Size,
}

// What the lines so far say.
pub type Reader {
  run: Run? = none,
  grants: List<Grant> = [],
  releases: List<Release> = [],
  controller_starts: List<Mark> = [],
  doubts: List<Doubt> = [],
  line_count: Size = 0,
  finish_line: Int? = none,
  roster: Roster = Roster.new(),
  whereabouts: Whereabouts = Whereabouts.new(),
}

pub fn Reader.new() -> Reader { Reader {} }

// One process's lines have to come in order, but it doesn't matter how the processes' are mixed.
pub fn Reader.add_line(edit self, line: [u8], floor: Floor) {
  if line.utf8() is some(text) and events.parse(text, floor) is some(entry) {
    @add(entry)
  } else {
    @line_count += 1
    @doubts.push(Doubt { reason: "a line can't be read", line: @line_count })
  }
}

fn Reader.add(edit self, entry: Entry) {
  Entry { at, source, event } = entry
  @line_count += 1
  line = @line_count
  life_problem = @roster.add(entry)

  // Trouble is a doubt already, and the runner may log it after the process's end.
  if life_problem is some(problem) and event is not :trouble(_) {
    @doubts.push(Doubt { reason: "{source} {problem.text}", line })
  }

  if @whereabouts.add(entry, line) is some(problem) {
    @doubts.push(Doubt { reason: "{source} {problem.text}", line })
  }

  match event {
    :grant(holder, ticket, zone, expires) =>
      @grants.push(Grant { request: Request { holder, ticket, zone }, at, expires, line })
    // A process that has gone can't free its zones.
    :release(ticket, zone) => if life_problem != :after_end {
      request = Request { holder: vehicle_of(source), ticket, zone }
      @releases.push(Release { request, at, line })
    }
    :begin(seed, options) => if @run is none {
      @run = Run { seed, options, began: at }
      if line > 1 {
        @doubts.push(Doubt { reason: "the log has lines before the run's beginning", line })
      }
    } else {
      @doubts.push(Doubt { reason: "the log holds more than one run", line })
    }
    :start => if source is :controller(_) { @controller_starts.push(Mark { at, line }) }
    :trouble(what) =>
      @doubts.push(Doubt { reason: "{source} {printf.replace_control_chars(what)}", line })
    :finish => if @finish_line is none { @finish_line = line }
    :enter(_) | :exit(_) | :kill | :end(_) | :note(_) => {}
  }
}

fn vehicle_of(source: Source) -> VehicleId {
  :vehicle(id) = source else panic("the parser takes this event only from a vehicle")
  id
}

// Call this after the last line.
pub fn Reader.close(take self) -> History {
  kills = copy @whereabouts.kills
  stays = (take @whereabouts).into_stays()
  var doubts = take @doubts
  if @run is none {
    doubts.push(Doubt { reason: "the log has no beginning", line: none })
  }

  if @finish_line is none or not @roster.have_all_ended() {
    doubts.push(Doubt { reason: "the log stops before the run's end", line: @line_count })
  }

  if @finish_line is some(line) and line < @line_count {
    doubts.push(Doubt { reason: "the log goes on after the run's end", line: line + 1 })
  }

  if stays.is_empty() {
    doubts.push(Doubt { reason: "no vehicle entered a zone, so nothing was tried", line: none })
  }

  History {
    run: @run,
    grants: @grants,
    releases: @releases,
    stays,
    kills,
    controller_starts: @controller_starts,
    doubts,
    line_count: @line_count,
  }
}
