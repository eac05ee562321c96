// Gathers what happened in a run from its log, one line at a time.
import printf
import records/events { Record, Source, Time, VehicleId }
import records/floor { Floor }
import ./bounds { Bounds }
import ./doubts { Doubt }
import ./holds { Grant, Release, Ticket, is_held, is_released, is_same_ticket }
import ./layout { Layout }
import ./marks { Mark }
import ./pauses { PauseTracker, Pauses }
import ./roster { Roster }
import ./rules { has_only_cover_text, holds_zone, is_undamaged, is_whole, log_grants, log_releases }
import ./trespasses { Stay }
import ./turns
import ./whereabouts { Whereabouts, are_stays_of, has_stay, is_inside }

pub data Run { seed: u64, options: Text, began: Time }

// What a log says, damaged or not, once all of it has been read. Only a Reader can make one.
pub type History {
  pub readonly floor: read Floor,
  pub readonly run: Run?,
  pub readonly grants: List<Grant>,
  pub readonly releases: List<Release>,
  pub readonly stays: List<Stay>,
  pub readonly roster: Roster,
  pub readonly controller_starts: List<Mark>,
  pub readonly pauses: Pauses,
  pub readonly vehicle_pause_lines: Int,
  pub readonly controller_pause_lines: Int,
  pub readonly doubts: List<Doubt>,
  pub readonly line_count: Size,
  pub readonly cover_line_count: Size,
  pub readonly log: ProofOnly<List<Record>>,
  pub readonly text_places: ProofOnly<List<Int>>,
}
  // No grant, release or stay is lost or made up in reading.
  claim every ticket: Ticket {
    every time: Int {
      is_held(ticket, time, @grants, @releases) == holds_zone(@log, ticket, time)
    }
  }
  claim are_stays_of(@stays, @log)
  claim every grant in @grants { @floor.has(grant.ticket.zone) }
  claim @doubts.is_empty() == is_whole(@log, @text_places, @line_count)
  claim if @doubts.is_empty() { @cover_line_count == @line_count - @log.size }

// What the lines so far say.
pub type Reader {
  pub readonly floor: read Floor,
  run: Run? = none,
  grants: List<Grant> = [],
  releases: List<Release> = [],
  controller_starts: List<Mark> = [],
  doubts: List<Doubt> = [],
  pub readonly layout: Layout = Layout.new(),
  bounds: Bounds = Bounds.new(),
  roster: Roster = Roster.new(),
  whereabouts: Whereabouts = Whereabouts.new(),
  pauses: PauseTracker = PauseTracker.new(),
  // The records on the lines that could be read.
  pub readonly log: ProofOnly<List<Record>> = proof_only([]),
}
  claim @roster.log == @log and @whereabouts.log == @log and @pauses.log == @log
  claim @bounds.log == @log and @layout.log == @log
  claim every grant in @grants { @floor.has(grant.ticket.zone) }
  claim every ticket: Ticket {
    every time: Int {
      has_grant(@grants, ticket, time) == log_grants(@log, ticket, time)
    }
  }
  claim every ticket: Ticket {
    every time: Int {
      is_released(ticket, time, @releases) == log_releases(@log, ticket, time)
    }
  }
  claim (@run is none) == every record in @log { record.event is not :begin(_, _) }
  claim (has_only_cover_text(@log, @layout.text_places, @layout.line_count) and is_undamaged(@log))
    == (@doubts.is_empty() and not @layout.owes_a_doubt())

spec fn has_grant(grants: [Grant], ticket: Ticket, time: Int) -> Bool {
  any grant in grants {
    is_same_ticket(grant.ticket, ticket) and grant.at <= time < grant.expires
  }
}

pub fn Reader.new(floor: Floor) -> Reader {
  claim result.layout.line_count == 0 and identical(result.floor, floor)

  Reader { floor }
}

// One process's lines have to come in order, but it doesn't matter how the processes' are mixed.
// Without its line ending, "enter A1" may be the start of "enter A1-east". Only `finish` can't be
// the start of something else.
pub fn Reader.add_line(edit self, line: [u8], has_ending: Bool) {
  claim @layout.line_count == old @layout.line_count + 1
  claim if line.utf8() is some(text)
      and events.parse(text, @floor) is some(record)
      and (has_ending or record.event == :finish) {
    @log == old @log + [record]
  } else {
    @log == old @log
  }

  claim @layout.text_places
    == if line.utf8() is some(text) and events.parse(text, @floor) is not none {
      old @layout.text_places
    } else {
      old @layout.text_places + [@log.size]
    }

  parsed = if line.utf8() is some(text) { events.parse(text, @floor) } else { none }
  match parsed {
    some(record) if has_ending or record.event == :finish => @add(record)
    some(_) => @doubts.push(@layout.add_cut_line())
    none => if @layout.add_text() is some(doubt) { @doubts.push(doubt) }
  }
}

fn Reader.add(edit self, record: Record) {
  proved require if record.event is :grant(_, _, zone, _) { @floor.has(zone) }
  claim @log == old @log + [record] and @layout.line_count == old @layout.line_count + 1
  claim @layout.text_places == old @layout.text_places

  Record { at, source, event } = record
  @log = proof_only(@log + [record])
  if @layout.add_record(record) is some(doubt) { @doubts.push(doubt) }
  line = @layout.line_count
  @doubts.append(@bounds.add(record, line))

  // The roster takes the record last, since the others ask it about the lines above.
  turn_problem = turns.problem_with(record, @roster)
  move_problem = @whereabouts.add(record, line, @roster)
  pause_problem = @pauses.add(record, line, @roster)
  life_problem = @roster.add(record, line)

  // Trouble is a doubt already, and the runner may log it after the process's end.
  if event is not :trouble(_) { add_doubt(edit @doubts, source, life_problem?.text, line) }
  add_doubt(edit @doubts, source, turn_problem?.text, line)
  add_doubt(edit @doubts, source, move_problem?.text, line)
  add_doubt(edit @doubts, source, pause_problem?.text, line)

  match event {
    :grant(holder, number, zone, expires) =>
      @grants.push(Grant { ticket: Ticket { holder, number, zone }, at, expires, line })
    // A process that has gone can't free its zones.
    :release(number, zone) => if life_problem != :after_end {
      ticket = Ticket { holder: vehicle_of(source), number, zone }
      @releases.push(Release { ticket, at, line })
    }
    :begin(seed, options) => if @run is none { @run = Run { seed, options, began: at } }
    :start => if source is :controller(_) { @controller_starts.push(Mark { at, line }) }
    :trouble(what) => add_doubt(edit @doubts, source, printf.replace_control_chars(what), line)
    :enter(_) | :exit(_) | :kill | :stop | :pause | :resume | :end(_) | :note(_) | :finish => {}
  }
}

// Adds nothing if there's no problem. That's so for nearly every line, which is why it's inline.
inline fn add_doubt(edit doubts: List<Doubt>, source: Source, problem: Str?, line: Int) {
  if problem is some(text) { doubts.push(Doubt { reason: "{source} {text}", line }) }
}

fn vehicle_of(source: Source) -> VehicleId {
  :vehicle(id) = source else panic("the parser takes this event only from a vehicle")
  id
}

// Call this after the last line.
pub fn Reader.close(take self) -> History {
  claim result.log == old @log and result.line_count == old @layout.line_count
  claim result.text_places == old @layout.text_places and identical(result.floor, old @floor)

  spec log = @log
  stays = (take @whereabouts).into_stays(@roster)
  var doubts = take @doubts
  doubts.append(@layout.doubts_about_top_text())
  doubts.sort_by_int(doubt => doubt.line else panic("each doubt so far is about one line"))
  doubts.append(@layout.doubts_about_edges(@roster.have_all_ended()))

  prove if stays.first() is some(stay) { is_inside(log, stay.vehicle, stay.zone, stay.from) } by {
    prove has_stay(stays, stays[0].vehicle, stays[0].zone, stays[0].from)
  }

  if stays.is_empty() {
    doubts.push(Doubt { reason: "no vehicle entered a zone, so nothing was tried", line: none })
  }

  History {
    floor: @floor,
    run: @run,
    grants: @grants,
    releases: @releases,
    stays,
    roster: @roster,
    controller_starts: @controller_starts,
    vehicle_pause_lines: @pauses.vehicle_lines,
    controller_pause_lines: @pauses.controller_lines,
    pauses: (take @pauses).into_pauses(),
    doubts,
    line_count: @layout.line_count,
    cover_line_count: @layout.cover_line_count,
    log: @log,
    text_places: @layout.text_places,
  }
}
