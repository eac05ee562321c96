// Gathers what happened in a run from its log, one line at a time.
import printf
import records/events { Entry, Source, Time, VehicleId }
import records/floor { Floor, Zone }
import ./holds { Grant, Release, Request }
import ./roster { Roster }
import ./trespasses { Stay }

// When something happened, and the number of the line that says so.
pub data Mark { at: Time, line: Int }

pub data Run { seed: u64, options: Text, began: Time }

// A reason that the log can't show the run to be safe.
pub data Doubt { reason: Text, line: Int? }

// A vehicle's entry into a zone that it hasn't left yet.
data Visit { zone: Zone, entered: Mark }

pub type History {
  pub readonly run: Run? = none,
  pub readonly grants: List<Grant> = [],
  pub readonly releases: List<Release> = [],
  pub readonly stays: List<Stay> = [],
  pub readonly kills: Map<Source, Mark> = Map(),
  pub readonly controller_starts: List<Mark> = [],
  pub readonly doubts: List<Doubt> = [],
  pub readonly line_count: Size = 0,
  visits: Map<VehicleId, List<Visit>> = Map(),
  roster: Roster = Roster.new(),
  finish_line: Int? = none,
}

pub fn History.new() -> History { History {} }

// One process's lines have to come in order, but it doesn't matter how the processes' are mixed.
pub fn History.add_line(edit self, line: [u8], floor: Floor) {
  @line_count += 1
  if line.utf8() is some(text) and events.parse(text, floor) is some(entry) {
    @add(entry)
  } else {
    @doubt("a line can't be read")
  }
}

fn History.doubt(edit self, reason: Str) { @doubts.push(Doubt { reason, line: @line_count }) }

fn History.add(edit self, entry: Entry) {
  Entry { at, source, event } = entry
  line = @line_count
  mark = Mark { at, line }
  problem = @roster.add(entry)

  // Trouble is a doubt already, and the runner may log it after the process's end.
  if problem is some(found) and event is not :trouble(_) { @doubt("{source} {found.text}") }

  match event {
    :grant(holder, ticket, zone, expires) =>
      @grants.push(Grant { request: Request { holder, ticket, zone }, at, expires, line })
    // A process that has gone can't free its zones.
    :release(ticket, zone) => if problem != :after_end {
      request = Request { holder: vehicle_of(source), ticket, zone }
      @releases.push(Release { request, at, line })
    }
    :enter(zone) => @enter(vehicle_of(source), zone, mark)
    :exit(zone) => @exit(vehicle_of(source), zone, mark)
    :note(_) => {}
    :begin(seed, options) => if @run is none {
      @run = Run { seed, options, began: at }
      if line > 1 { @doubt("the log has lines before the run's beginning") }
    } else {
      @doubt("the log holds more than one run")
    }
    :start => if source is :controller(_) { @controller_starts.push(mark) }
    :kill => @kills[source] = mark
    :end(_) => @end(source, mark)
    :trouble(what) => @doubt("{source} {printf.replace_control_chars(what)}")
    :finish => if @finish_line is none { @finish_line = line }
  }
}

fn vehicle_of(source: Source) -> VehicleId {
  :vehicle(id) = source else panic("the parser takes this event only from a vehicle")
  id
}

fn History.enter(edit self, vehicle: VehicleId, zone: Zone, mark: Mark) {
  edit visits = @visits.get_or_insert(vehicle, [])
  if visits.any(visit => visit.zone == zone) {
    return @doubt("{vehicle} entered a zone that it was already in")
  }

  visits.push(Visit { zone, entered: mark })
}

fn History.exit(edit self, vehicle: VehicleId, zone: Zone, mark: Mark) {
  edit visits = @visits.get_or_insert(vehicle, [])
  index = visits.find_where(visit => visit.zone == zone)
    else return @doubt("{vehicle} left a zone that it wasn't in")
  visit = visits.remove(index)
  if mark.at < visit.entered.at { @doubt("{vehicle} left a zone before it entered it") }
  @add_stay(vehicle, visit, mark)
}

// A killed vehicle's stays end at the kill, though its holds don't.
fn History.end(edit self, source: Source, mark: Mark) {
  :vehicle(vehicle) = source else return
  visits = @visits.swap_remove(vehicle) else return
  last = @kills.get(source) else mark
  for visit in visits { @add_stay(vehicle, visit, last) }
}

// However short a stay is, it includes the instant of entering.
fn History.add_stay(edit self, vehicle: VehicleId, visit: Visit, last: Mark) {
  Visit { zone, entered } = visit
  to = max(last.at, entered.at + 1)
  @stays.push(Stay {
    vehicle,
    zone,
    from: entered.at,
    to,
    enter_line: entered.line,
    last_line: last.line,
  })
}

// Call this after the last line.
pub fn History.close(edit self) {
  // Nothing says how long these went on, but the entries can still be checked.
  unfinished = replace(edit @visits, Map())
  for vehicle, visits in unfinished {
    for visit in visits { @add_stay(vehicle, visit, visit.entered) }
  }

  if @run is none {
    @doubts.push(Doubt { reason: "the log has no beginning", line: none })
  }

  if @finish_line is none or not @roster.have_all_ended() or not unfinished.is_empty() {
    @doubt("the log stops before the run's end")
  }

  if @finish_line is some(line) and line < @line_count {
    @doubts.push(Doubt { reason: "the log goes on after the run's end", line: line + 1 })
  }

  if @stays.is_empty() {
    @doubts.push(Doubt { reason: "no vehicle entered a zone, so nothing was tried", line: none })
  }
}
