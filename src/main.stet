import cli
import error
import io
import shlex
import sockets
import streams { LineReader, LineTooLong }
import system
import chaos/schedule { Pausing, Percent, Plan, Span, VehicleCount }
import checker/report
import collector/soak
import records/events { VehicleId }
import records/floor as floors { Floor }
import simulator/controller
import simulator/faults { Fault }
import simulator/vehicle
import ./launch { Launcher }

// Soak-tests a zone controller, by killing and freezing it and its vehicles at random.
type Command =
  | run(RunOptions)                // run a soak, and check its log
  | check(folder: cli.File)        // check the log of an earlier run
  | controller(ControllerOptions)  // be the built-in controller (a run starts this)
  | vehicle(VehicleOptions)        // be a built-in vehicle (a run starts these)

// The whole schedule is made before the run, so it has to fit in memory.
const max_intervals = 10_000_000

data RunOptions {
  out: cli.File?,                 // a new or empty folder for the log
  dry_run: Bool,                  // print the schedule, and start nothing
  seed: u64?,                     // chooses the schedule (by default, a new one)
  vehicles: VehicleCount = 36,    // how many vehicles to run
  duration: Span = 1h,            // how long to run
  kill_every: Span = 1s,          // the average time between kills
  max_downtime: Span = 2s,        // the longest wait before a restart
  controller_share: Percent = 5,  // the percentage of kills and pauses aimed at the controller
  lease: Span = 5s,               // how long a grant should last
  max_idle: Span = 60s,           // end the run if no vehicle enters a zone for longer than this
  pause_every: Span?,             // the average time between pauses (by default, there are none)
  max_pause: Span?,               // the longest pause (by default, 1s)
  floor: cli.File?,               // the zones (by default, a grid of lanes and crossings)
  controller: cli.Setting?,       // the controller to run, in place of the built-in one
  vehicle: cli.Setting?,          // the vehicle to run, in place of the built-in one
  fault: Fault?,                  // a bug to plant in a built-in program
}
  where fault is not some(planted)
      or (if planted.is_in_vehicle() { vehicle } else { controller }) is none,
    "that --fault is in a built-in program which this run replaces",
    duration <= kill_every * max_intervals,
    "--duration can't be more than 10,000,000 times --kill-every",
    pause_every is not some(interval) or duration <= interval * max_intervals,
    "--duration can't be more than 10,000,000 times --pause-every",
    max_pause is none or pause_every is not none, "--max-pause needs --pause-every"

data ControllerOptions {
  floor: cli.File,
  socket: cli.File,  // where to listen
  state: cli.File,   // where to keep the grants across restarts
  lease_ms: LeaseMs,
  fault: Fault?,
}

data VehicleOptions {
  floor: cli.File,
  socket: cli.File,  // where the controller listens
  id: VehicleId,
  seed: u64,
  lease_ms: LeaseMs,
  fault: Fault?,
}

type LeaseMs = Int where it >= 1

Command is cli.Cli

RunOptions is cli.Cli {
  out as "--out FOLDER"
  controller as "--controller PROGRAM"
  vehicle as "--vehicle PROGRAM"
  fault as "--fault"
}

ControllerOptions is cli.Cli { fault as "--fault" }
VehicleOptions is cli.Cli { fault as "--fault" }

// The exit code if the command couldn't be carried out. A verdict has one of its own.
const failed: u8 = 2

fn parse_floor(text: Str, path: Path) -> Floor {
  floors.parse(text) catch e { fail error.other("{path.display()}: {e}") }
}

fn read_floor(path: Path) -> Floor { parse_floor(io.read_text(path), path) }

// This is `io.Reader.each_line`, except that it says whether each line had a line ending.
fn read_log(path: Path, each: fn([u8], Bool)) fails io.Error {
  byte_order_mark = "\u{feff}"
  var file = io.reader(path), lines = LineReader.new(system.no_limit)
  if file.fill(byte_order_mark.size) > 0 and file.buffered().starts_with(byte_order_mark) {
    file.skip(byte_order_mark.size)
  }

  loop {
    has_line = lines.next(() => file.next()) catch LineTooLong(_) { panic("lines have no limit") }
    if not has_line { return }
    each(lines.line(), lines.line_with_ending().ends_with("\n"))
  }
}

fn check(folder: Path) -> u8 {
  claim if succeeds {
    any report.check returned verdict { result == verdict.exit_code }
  }

  floor = read_floor(launch.floor_file(folder))
  var exit_code = failed
  io.with_stdout(write => {
    verdict = report.check(floor, each => read_log(launch.log_file(folder), each), write)
    exit_code = verdict.exit_code
  })

  exit_code
}

fn RunOptions.pausing(self) -> Pausing? {
  Pausing { pause_every: try @pause_every, max_pause: @max_pause else 1s }
}

fn RunOptions.plan(self) -> Plan {
  Plan {
    seed: @seed else u64(Random.below(1_000_000_000)),
    vehicles: @vehicles,
    duration: @duration,
    kill_every: @kill_every,
    max_downtime: @max_downtime,
    controller_share: @controller_share,
    pausing: @pausing(),
  }
}

// The options that repeat this run, apart from its seed.
fn RunOptions.text(self) -> Text {
  var text = "--vehicles {@vehicles} --duration {@duration} --kill-every {@kill_every}"
  text.add(
    " --max-downtime {@max_downtime} --controller-share {@controller_share} --lease {@lease}"
  )
  text.add(" --max-idle {@max_idle}")
  if @pausing() is some(pausing) {
    text.add(" --pause-every {pausing.pause_every} --max-pause {pausing.max_pause}")
  }

  if @floor is some(file) { text.add(" --floor {shlex.quote(file.text())}") }
  if @controller is some(program) { text.add(" --controller {shlex.quote(program.text())}") }
  if @vehicle is some(program) { text.add(" --vehicle {shlex.quote(program.text())}") }
  if @fault is some(fault) { text.add(" --fault {fault.name}") }
  text
}

// Keeps a copy of the floor in the folder, for the children and for later checks.
fn prepare_folder(folder: Path, floor_path: Path?) -> Floor {
  text = if floor_path is some(path) { io.read_text(path) } else { floors.default_text() }
  floor = parse_floor(text, floor_path else launch.floor_file(folder))

  // An earlier run's log mustn't be lost, nor its grants be inherited.
  io.make_folders(folder)
  if not io.list_names(folder).is_empty() { fail io.error(folder, :not_empty) }
  io.save_new(launch.floor_file(folder), text)
  floor
}

fn print_schedule(plan: Plan) {
  io.with_stdout(write => {
    write("seed {plan.seed}\n")
    for step in schedule.steps(plan) { write("{step}\n") }
  })
}

fn run(options: RunOptions) -> u8 {
  plan = options.plan()
  if options.dry_run {
    print_schedule(plan)
    return 0
  }

  folder = options.out?.path() else return cli.report(cli.invalid("soak", "--out is needed"))
  floor = prepare_folder(folder, options.floor?.path())
  launcher = Launcher {
    folder,
    seed: plan.seed,
    lease_ms: options.lease.ms(),
    controller: options.controller?.setting(),
    vehicle: options.vehicle?.setting(),
    fault: options.fault,
  }

  log = launch.log_file(folder)
  Log.line(
    "soak: running for {plan.duration} with seed {plan.seed}, and logging to {log.display()}"
  )
  limits = soak.Limits { lease: options.lease, max_idle: options.max_idle }
  soak.run(plan, limits, options.text(), floor, log, source => launcher.command(source))
  check(folder)
}

fn be_controller(options: ControllerOptions) -> u8 {
  settings = controller.Settings {
    socket: options.socket.path(),
    state: options.state.path(),
    lease: Duration.from_ms(options.lease_ms),
    fault: options.fault,
  }

  controller.serve(read_floor(options.floor.path()), settings)
  0
}

fn be_vehicle(options: VehicleOptions) -> u8 {
  settings = vehicle.Settings {
    id: options.id,
    seed: options.seed,
    socket: options.socket.path(),
    lease: Duration.from_ms(options.lease_ms),
    fault: options.fault,
  }

  floor = read_floor(options.floor.path())
  _ = sockets.until_signal([:term], forever, () => vehicle.drive(floor, settings))
  0
}

fn main() -> u8 {
  command = cli.read<Command>("soak") catch e { return cli.report(e) }
  {
    match command {
      :run(options) => run(options)
      :check(folder) => check(folder.path())
      :controller(options) => be_controller(options)
      :vehicle(options) => be_vehicle(options)
    }
  } catch e {
    io.report(failed, "soak: {e}")
  }
}
