// These tests start the built-in controller on a simulated machine, and play its vehicles.
import net
import tasks
import server/scenarios { HostProcess, main_host, start_command, wait }
import ./main

fn with_floor(scene: fn()) {
  floor = "dock 0 0 4 4\nramp 3 0 9 4\nyard 4 0 9 9"
  scenarios.run(main.main, autostart: false, files: [("floor", floor)], scene)
}

fn start_controller() -> HostProcess {
  process = start_command("controller --floor floor --socket sock --state state --lease-ms 10000")
  wait(100ms)
  process
}

// Sends a line on a new connection, and returns the reply.
fn send(line: Str) -> Text {
  main_host().run_function(() => {
    connection = net.connect_at("sock") catch e { panic("{e}") }
    var reply = List<u8>()
    _ = Net.write(connection, "{line}\n")
    _ = tasks.limit_waits(100ms, () => Net.read(connection, edit reply, 100))
    reply.utf8_lossy()
  })
}

fn is_granted(vehicle: Str, zone: Str) -> Bool {
  reply = send("request {vehicle} 1 {zone}")
  expect reply == "refused\n" or reply.starts_with("granted ")
  reply != "refused\n"
}

test "a grant is logged, and keeps others out of what it intersects until it's released"
    with scenarios {
  with_floor(() => {
    process = start_controller()
    expires =
      send("request v1.1 7 dock").trim().trim_prefix("granted ").to_int() else panic("no grant")
    expect process.stdout() == "{expires - 10_000_000} grant v1.1 7 dock {expires}\n"
    expect not is_granted("v2.1", "dock") and not is_granted("v2.1", "ramp")

    _ = send("release v1.1 6 dock")
    expect not is_granted("v2.1", "ramp")
    _ = send("release v1.1 7 dock")
    expect is_granted("v2.1", "ramp")
  })
}

test "a grant outlasts its vehicle and the controller, until it expires" with scenarios {
  with_floor(() => {
    process = start_controller()
    expect is_granted("v1.1", "dock")
    expect not is_granted("v2.1", "dock")

    process.signal(:kill)
    _ = start_controller()
    expect not is_granted("v3.1", "dock") and is_granted("v3.1", "yard")
    wait(10s)
    expect is_granted("v3.1", "dock")
  })
}

test "of several vehicles that ask for a zone at once, one gets it" with scenarios {
  with_floor(() => {
    _ = start_controller()
    granted = tasks.map_index(5, number => is_granted("v{number}.1", "dock"))
    expect granted.count(each => each) == 1
  })
}
