// The lines of a run's log. Each is `TIME SOURCE EVENT`, as in `5000 v7.2 enter dock`.
pub module

import printf
import ./floor { Floor, Zone }

// Microseconds on the machine's monotonic clock, which all of a run's processes share.
pub type Time = Int where 0 <= it <= 1 << 62

// One process of a vehicle. `v7.2` is vehicle 7 after its first restart.
pub data VehicleId { number: Int, life: Int }

// Whom a line is from or about.
pub type Source = runner | controller(life: Int) | vehicle(VehicleId)

// A vehicle numbers its requests, and that `ticket` ties a release to its grant.
pub type Event =
  | grant(holder: VehicleId, ticket: Int, zone: Zone, expires: Time)
  | release(ticket: Int, zone: Zone)
  | enter(Zone)
  | exit(Zone)
  | note(Text)  // This is only for people to read.
  // The runner logs the rest.
  | begin(seed: u64, options: Text)
  | start
  | kill
  | stop  // The process was sent SIGTERM.
  | pause
  | resume
  | end(Text)      // The process is gone, and all of its output has been read.
  | trouble(Text)  // The log can't be relied on.
  | finish

// What one of the log's own lines says.
pub data Record { at: Time, source: Source, event: Event }

pub VehicleId is Shown {
  fn text(self) -> Text { "v{@number}.{@life}" }
}

pub Source is Shown {
  fn text(self) -> Text {
    match self {
      :runner => "runner"
      :controller(life) => "controller.{life}"
      :vehicle(id) => "{id}"
    }
  }
}

fn parse_number(word: Str) -> Int? { Int.of(try word.to_u64()) }

pub fn parse_time(word: Str) -> Time? { Time.of(try parse_number(word)) }

pub VehicleId is FromText {
  fn read(word: Str) -> VehicleId? {
    (number, life) = (try word.strip_prefix("v")).cut('.')
    VehicleId { number: try parse_number(number), life: try parse_number(try life) }
  }
}

fn parse_source(word: Str) -> Source? {
  if word == "runner" { return :runner }
  if word.strip_prefix("controller.") is some(life) { return :controller(try parse_number(life)) }
  :vehicle(try VehicleId.read(word))
}

// The word that an event's text begins with.
spec fn keyword(event: Event) -> Str {
  match event {
    :grant(_, _, _, _) => "grant"
    :release(_, _) => "release"
    :enter(_) => "enter"
    :exit(_) => "exit"
    :note(_) => "note"
    :begin(_, _) => "begin"
    :start => "start"
    :kill => "kill"
    :stop => "stop"
    :pause => "pause"
    :resume => "resume"
    :end(_) => "end"
    :trouble(_) => "trouble"
    :finish => "finish"
  }
}

// Reads what a child may say for itself, such as `enter dock`.
pub fn parse_child_event(text: Str, source: Source, floor: Floor) -> Event? {
  claim if result is some(event) { text.word_list().first() == keyword(event) }

  // So a child can't pass itself off as the runner, or a vehicle as the controller.
  claim match result {
    none | some(:note(_)) => true
    some(:grant(_, _, _, _)) => source is :controller(_)
    some(:release(_, _) | :enter(_) | :exit(_)) => source is :vehicle(_)
    else => false
  }

  if text.strip_prefix("note ") is some(note) { return :note(note) }

  match (source, text.words().list()) {
    (:controller(_), ["grant", holder, ticket, zone, expires]) => :grant(
      holder: try VehicleId.read(holder),
      ticket: try parse_number(ticket),
      zone: try floor.find(zone),
      expires: try parse_time(expires),
    )
    (:vehicle(_), ["release", ticket, zone]) =>
      :release(ticket: try parse_number(ticket), zone: try floor.find(zone))
    (:vehicle(_), ["enter", zone]) => :enter(try floor.find(zone))
    (:vehicle(_), ["exit", zone]) => :exit(try floor.find(zone))
    else => none
  }
}

fn parse_event(text: Str, source: Source, floor: Floor) -> Event? {
  claim if result is some(event) { text.word_list().first() == keyword(event) }

  (word, rest) = text.cut(' ')
  match (source, word, rest) {
    (:runner, "begin", some(details)) => {
      (seed, options) = details.cut(' ')
      :begin(seed: try seed.to_u64(), options: try options)
    }
    (:runner, "finish", none) => :finish
    (:controller(_) | :vehicle(_), "start", none) => :start
    (:controller(_) | :vehicle(_), "kill", none) => :kill
    (:controller(_) | :vehicle(_), "stop", none) => :stop
    (:controller(_) | :vehicle(_), "pause", none) => :pause
    (:controller(_) | :vehicle(_), "resume", none) => :resume
    (:controller(_) | :vehicle(_), "end", some(how)) => :end(how)
    (_, "trouble", some(what)) => :trouble(what)
    else => parse_child_event(text, source, floor)
  }
}

pub fn parse(line: Str, floor: Floor) -> Record? {
  claim if result?.event is some(:grant(_, _, zone, _)) { floor.has(zone) }

  // A line is never taken for another kind, so a grant is either read as one or refused.
  claim if result is some(record) {
    line.cut(' ').1?.cut(' ').1 is some(text) and text.word_list().first() == keyword(record.event)
  }

  (time, after_time) = line.cut(' ')
  (name, event) = (try after_time).cut(' ')
  source = try parse_source(name)
  Record { at: try parse_time(time), source, event: try parse_event(try event, source, floor) }
}

pub fn Event.text(self, floor: Floor) -> Text {
  match self {
    :grant(holder, ticket, zone, expires) => "grant {holder} {ticket} {floor.name(zone)} {expires}"
    :release(ticket, zone) => "release {ticket} {floor.name(zone)}"
    :enter(zone) => "enter {floor.name(zone)}"
    :exit(zone) => "exit {floor.name(zone)}"
    :note(note) => "note {one_line(note)}"
    :begin(seed, options) => "begin {seed} {one_line(options)}"
    :start => "start"
    :kill => "kill"
    :stop => "stop"
    :pause => "pause"
    :resume => "resume"
    :end(how) => "end {one_line(how)}"
    :trouble(what) => "trouble {one_line(what)}"
    :finish => "finish"
  }
}

// Free text can't be allowed to begin another line, which could pass for an event.
fn one_line(text: Str) -> Text { printf.replace_control_chars(text.replace("\t", " ")) }

pub fn Record.line(self, floor: Floor) -> Text { "{@at} {@source} {@event.text(floor)}\n" }
