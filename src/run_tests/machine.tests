// The tests in this folder run `soak run` on a simulated machine. This helper sets that up.
import server/scenarios
import /src/main

const four_zones = "dock 0 0 4 4\nramp 3 0 9 4\nyard 8 0 12 9\ngate 20 0 24 4"

pub fn built_in_child(_name: Str) -> u8 { main.main() }

// Plays the scene on a machine that has `floor` in a file of that name. `child` is given the name
// of each program that a run starts, and plays its part, unless the scene has registered a script.
pub fn with_soak(
  floor: Str = four_zones,
  child: concurrent fn(Str) -> u8 = built_in_child,
  scene: fn(),
) {
  scenarios.run(
    main.main,
    autostart: false,
    files: [("floor", floor)],
    other_programs: child,
    scene,
  )
}
