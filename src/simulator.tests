// These tests start the built-in controller and vehicle on a simulated machine, with no runner.
import net
import tasks
import server/scenarios { HostProcess, becomes_true, main_host, start_command, wait }
import ./main

fn with_floor(scene: fn()) {
  floor = "dock 0 0 4 4\nramp 3 0 9 4\nyard 4 0 9 9"
  scenarios.run(main.main, autostart: false, files: [("floor", floor)], scene)
}

fn start_controller() -> HostProcess {
  process = start_command("controller --floor floor --socket sock --state state --lease-ms 10000")
  wait(100ms)
  process
}

// Sends a line on a new connection, and returns the reply.
fn send(line: Str) -> Text {
  main_host().run_function(() => {
    connection = net.connect_at("sock") catch e { panic("{e}") }
    var reply = List<u8>()
    _ = Net.write(connection, "{line}\n")
    _ = tasks.limit_waits(100ms, () => Net.read(connection, edit reply, 100))
    reply.utf8_lossy()
  })
}

fn is_granted(vehicle: Str, zone: Str) -> Bool {
  reply = send("request {vehicle} 1 {zone}")
  expect reply == "refused\n" or reply.starts_with("granted ")
  reply != "refused\n"
}

test "a grant is logged, and keeps others out of what it intersects until it's released"
    with scenarios {
  with_floor(() => {
    process = start_controller()
    expires =
      send("request v1.1 7 dock").trim().trim_prefix("granted ").to_int() else panic("no grant")
    expect process.stdout() == "{expires - 10_000_000} grant v1.1 7 dock {expires}\n"
    expect not is_granted("v2.1", "dock") and not is_granted("v2.1", "ramp")

    _ = send("release v1.1 6 dock")
    expect not is_granted("v2.1", "ramp")
    _ = send("release v1.1 7 dock")
    expect is_granted("v2.1", "ramp")
  })
}

test "a grant outlasts its vehicle and the controller, until it expires" with scenarios {
  with_floor(() => {
    process = start_controller()
    expect is_granted("v1.1", "dock")
    expect not is_granted("v2.1", "dock")

    process.signal(:kill)
    _ = start_controller()
    expect not is_granted("v3.1", "dock") and is_granted("v3.1", "yard")
    wait(10s)
    expect is_granted("v3.1", "dock")
  })
}

test "of several vehicles that ask for a zone at once, one gets it" with scenarios {
  with_floor(() => {
    _ = start_controller()
    granted = tasks.map_index(5, number => is_granted("v{number}.1", "dock"))
    expect granted.count(each => each) == 1
  })
}

fn start_vehicle() -> HostProcess {
  start_command("vehicle --floor floor --socket sock --id v1.1 --seed 1 --lease-ms 10000")
}

// The kinds of event that a process has logged.
fn kinds(process: HostProcess) -> List<Text> {
  process.stdout().lines().filter_map(line => copy line.words().get(1))
}

test "a vehicle waits for the controller, and finds it again after a restart" with scenarios {
  with_floor(() => {
    vehicle = start_vehicle()
    wait(5s)
    expect vehicle.stdout() == ""

    for _ in 0..2 {
      entries = kinds(vehicle).count(kind => kind == "enter")
      process = start_controller()
      wait(5s)
      process.signal(:kill)
      wait(5s)
      expect kinds(vehicle).count(kind => kind == "enter") - entries == kinds(process).size > 0
    }
  })
}

test "a vehicle that's told to stop leaves its zone, and releases all that it holds"
    with scenarios {
  with_floor(() => {
    process = start_controller()
    vehicle = start_vehicle()
    expect becomes_true(5s, () => kinds(vehicle).last() == "enter")
    vehicle.signal(:term)
    expect vehicle.wait_for_exit(10ms) == 0
    expect kinds(vehicle).count(kind => kind == "exit") == 1
    expect kinds(vehicle).count(kind => kind == "release") == kinds(process).size
  })
}
