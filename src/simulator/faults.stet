// Bugs that can be planted in the built-in programs, to show that a soak would catch them.
pub module

pub type Fault =
  | forgetful     // The controller loses its grants when it restarts.
  | hasty         // It frees a vehicle's zones as soon as the vehicle disconnects.
  | shortsighted  // It doesn't notice that two different zones intersect.
  | reckless      // A vehicle drives on when it's refused.

pub fn Fault.is_in_vehicle(self) -> Bool { self == :reckless }
