import cli
import error
import io
import sockets
import checker/report
import records/events { VehicleId }
import records/floor as floors { Floor }
import simulator/controller
import simulator/faults { Fault }
import simulator/vehicle

// Soak-tests a zone controller, by killing it and its vehicles at random and checking their logs.
type Command =
  | check(folder: cli.File)        // check the log of an earlier run
  | controller(ControllerOptions)  // be the built-in controller (a run starts this)
  | vehicle(VehicleOptions)        // be a built-in vehicle (a run starts these)

data ControllerOptions {
  floor: cli.File,
  socket: cli.File,  // where to listen
  state: cli.File,   // where to keep the grants across restarts
  lease_ms: LeaseMs,
  fault: Fault?,
}

data VehicleOptions {
  floor: cli.File,
  socket: cli.File,  // where the controller listens
  id: VehicleId,
  seed: u64,
  lease_ms: LeaseMs,
  fault: Fault?,
}

type LeaseMs = Int where it >= 1

Command is cli.Cli
ControllerOptions is cli.Cli { fault as "--fault" }
VehicleOptions is cli.Cli { fault as "--fault" }

// The exit code if the command couldn't be carried out. A verdict has one of its own.
const failed: u8 = 2

fn parse_floor(text: Str, path: Path) -> Floor {
  floors.parse(text) catch e { fail error.other("{path.display()}: {e}") }
}

fn read_floor(path: Path) -> Floor { parse_floor(io.read_text(path), path) }

fn check(folder: Path) -> u8 {
  floor = read_floor("{folder}/floor.txt")
  var exit_code = failed
  io.with_stdout(write => {
    verdict = report.check(floor, each => io.reader("{folder}/run.log").each_line(each), write)
    exit_code = verdict.exit_code
  })

  exit_code
}

fn be_controller(options: ControllerOptions) -> u8 {
  settings = controller.Settings {
    socket: options.socket.path(),
    state: options.state.path(),
    lease: Duration.from_ms(options.lease_ms),
    fault: options.fault,
  }

  controller.serve(read_floor(options.floor.path()), settings)
  0
}

fn be_vehicle(options: VehicleOptions) -> u8 {
  settings = vehicle.Settings {
    id: options.id,
    seed: options.seed,
    socket: options.socket.path(),
    lease: Duration.from_ms(options.lease_ms),
    fault: options.fault,
  }

  floor = read_floor(options.floor.path())
  _ = sockets.until_signal([:term], forever, () => vehicle.drive(floor, settings))
  0
}

fn main() -> u8 {
  command = cli.read<Command>("soak") catch e { return cli.report(e) }
  {
    match command {
      :check(folder) => check(folder.path())
      :controller(options) => be_controller(options)
      :vehicle(options) => be_vehicle(options)
    }
  } catch e {
    io.report(failed, "soak: {e}")
  }
}
