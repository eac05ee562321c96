// A slow model of a run. It writes the run's log, and finds the violations by looking at the floor
// once every microsecond. It shares no code with the checker, so that one slip can't change both.
import records/floor as floors

// The ramp intersects both of the others, which only touch.
pub const docks = floors.parse("dock 0 0 4 4\nramp 3 0 9 4\nyard 4 0 9 9")

pub type Place = dock | ramp | yard
pub type Number = u8 where 1 <= it <= 2
pub type Lease = u8 where it <= 6

pub type Step =
  | tick
  | grant(vehicle: Number, ticket: Number, place: Place, lease: Lease)
  | release(vehicle: Number, ticket: Number, place: Place)
  | move(vehicle: Number, place: Place)  // It enters, or exits if it's inside.
  | restart(vehicle: Number)
  | stop(vehicle: Number)     // It may still move, but it's never restarted.
  | freeze(vehicle: Number?)  // It, or else the controller, is paused, or resumed if it's paused.

data Ticket { vehicle: Int, life: Int, number: Int, place: Place }

pub type Model {
  pub lines: List<Text> = [
    "0 runner begin 42 x",
    "0 controller.1 start",
    "0 v1.1 start",
    "0 v2.1 start",
  ],
  now: Int = 1,
  lives: List<Int> = [1, 1],
  expiries: List<(Ticket, Int)> = [],
  released: Set<Ticket> = Set(),
  inside: Set<(Int, Place)> = Set(),
  just_entered: Set<(Int, Place)> = Set(),
  stopped: Set<Int> = Set(),
  // Where a stopped vehicle has had no grant. That's a trespass if it lives to log its exit.
  overdue: Set<(Int, Place)> = Set(),
  paused: Set<Text> = Set(),
  pub has_entry: Bool = false,
  pub has_conflict: Bool = false,
  pub has_trespass: Bool = false,
}

fn Model.name(self, vehicle: Int) -> Text { "v{vehicle}.{@lives[vehicle - 1]}" }

fn Model.log(edit self, text: Str) { @lines.push("{@now} {text}") }

fn Model.ticket(self, vehicle: Int, number: Int, place: Place) -> Ticket {
  Ticket { vehicle, life: @lives[vehicle - 1], number, place }
}

fn Model.tick(edit self) {
  held = @expiries
    .filter(((ticket, expires)) => @now < expires and not @released.has(ticket))
    .map(((ticket, _)) => (ticket.vehicle, ticket.place))
  for (a, here) in held {
    for (b, there) in held {
      if a != b and (here == there or here == :ramp) { @has_conflict = true }
    }
  }

  for spot in @inside.union(@just_entered) {
    if held.has(spot) { continue }
    if @stopped.has(spot.0) and not @just_entered.has(spot) {
      @overdue.add(spot)
    } else {
      @has_trespass = true
    }
  }

  @just_entered = Set()
  @now += 1
}

fn Model.apply(edit self, step: Step) {
  match step {
    :tick => @tick()
    :grant(vehicle, ticket, place, lease) => {
      @log("controller.1 grant {@name(vehicle)} {ticket} {place.name} {@now + lease}")
      @expiries.push((@ticket(vehicle, ticket, place), @now + lease))
    }
    :release(vehicle, ticket, place) => {
      @log("{@name(vehicle)} release {ticket} {place.name}")
      @released.add(@ticket(vehicle, ticket, place))
    }
    :move(vehicle, place) => if @inside.has((vehicle, place)) {
      @log("{@name(vehicle)} exit {place.name}")
      @inside.swap_remove((vehicle, place))
      if @overdue.has((vehicle, place)) { @has_trespass = true }
    } else {
      @log("{@name(vehicle)} enter {place.name}")
      @inside.add((vehicle, place))
      @just_entered.add((vehicle, place))
      @has_entry = true
    }
    :stop(vehicle) => if @stopped.add(vehicle) { @log("{@name(vehicle)} stop") }
    :restart(vehicle) => if not @stopped.has(vehicle) {
      @log("{@name(vehicle)} kill")
      @log("{@name(vehicle)} end signal 9")
      @inside.retain(((who, _)) => who != vehicle)
      @lives[vehicle - 1] += 1
      @log("{@name(vehicle)} start")
    }
    :freeze(vehicle) => {
      process = if vehicle is some(number) { @name(number) } else { "controller.1" }
      @log("{process} {if @paused.has(process) { "resume" } else { "pause" }}")
      if @paused.has(process) { @paused.swap_remove(process) } else { @paused.add(process) }
    }
  }
}

pub fn play(steps: [Step]) -> Model {
  var model = Model {}
  for step in steps { model.apply(step) }
  for process in [model.name(1), model.name(2), "controller.1"] { model.log("{process} end gone") }
  model.log("runner finish")
  model.inside = Set()
  model.tick()
  model
}

// v1 renews its grant and is killed in the dock, and v2 takes the ramp just as that runs out.
pub const close_call: List<Step> = [
  :grant(1, 1, :dock, 2),
  :move(1, :dock),
  :tick,
  :grant(1, 1, :dock, 2),
  :tick,
  :restart(1),
  :tick,
  :grant(2, 1, :ramp, 6),
  :move(2, :ramp),
  :tick,
  :move(2, :ramp),
  :release(2, 1, :ramp),
  :grant(1, 1, :yard, 1),
]
