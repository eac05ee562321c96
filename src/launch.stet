// The files in a run's folder, and the command lines that tell the children about them.
import exec { any_argument }
import records/events { Source, VehicleId }
import simulator/faults { Fault }

pub fn floor_file(folder: Path) -> Path { "{folder}/floor.txt" }

pub fn log_file(folder: Path) -> Path { "{folder}/run.log" }

fn socket_file(folder: Path) -> Path { "{folder}/controller.sock" }

fn state_file(folder: Path) -> Path { "{folder}/controller.state" }

// Where no program is named, another copy of this one plays the part.
pub data Launcher {
  folder: Path,
  seed: u64,
  lease_ms: Int,
  controller: Setting?,
  vehicle: Setting?,
  fault: Fault?,
}

pub fn Launcher.command(self, source: Source) -> Command {
  match source {
    :controller(_) => @controller_command()
    :vehicle(id) => @vehicle_command(id)
    :runner => panic("the runner isn't a child")
  }
}

fn Launcher.controller_command(self) -> Command {
  floor = any_argument(floor_file(@folder))
  socket = any_argument(socket_file(@folder))
  state = any_argument(state_file(@folder))
  if @controller is some(program) {
    return "{program} --floor {floor} --socket {socket} --state {state} --lease-ms {@lease_ms}"
  }

  fault = any_argument(@fault?.name)
  "/proc/self/exe controller --floor {floor} --socket {socket} --state {state} --lease-ms {@lease_ms} --fault={fault}"
}

fn Launcher.vehicle_command(self, id: VehicleId) -> Command {
  floor = any_argument(floor_file(@folder))
  socket = any_argument(socket_file(@folder))
  name = any_argument("{id}")
  if @vehicle is some(program) {
    return "{program} --floor {floor} --socket {socket} --id {name} --seed {@seed} --lease-ms {@lease_ms}"
  }

  fault = any_argument(@fault?.name)
  "/proc/self/exe vehicle --floor {floor} --socket {socket} --id {name} --seed {@seed} --lease-ms {@lease_ms} --fault={fault}"
}
