// The built-in simulated vehicle. Over and over, it asks for a short route and drives along it.
pub module

import error
import net
import random
import streams
import system
import tasks
import records/events { Event, Time, VehicleId }
import records/floor { Floor, Zone }
import ./faults { Fault }
import ./journal
import ./protocol { Message, Reply }

pub data Settings { id: VehicleId, seed: u64, socket: Path, lease: Duration, fault: Fault? }

const max_route_zones = 3

// One zone of a route, and its grant.
data Leg { ticket: Int, zone: Zone, expires: Time }

type Link { connection: net.Conn, lines: streams.LineReader }

type Vehicle {
  floor: read Floor,
  settings: Settings,
  rng: random.Rng,
  link: Link? = none,  // This is none until it connects, and after the controller has gone.
  tickets: Int = 0,
}

// Drives until the task is canceled, and then leaves the floor and releases its zones.
pub fn drive(floor: Floor, settings: Settings) {
  vehicle_seed = random.stream(settings.seed, settings.id.number).next()
  var vehicle = Vehicle { floor, settings, rng: random.stream(vehicle_seed, settings.id.life) }
  while vehicle.wait_briefly() { vehicle.follow(vehicle.reserve_route()) }
}

// Waits for up to a tenth of a lease. Returns false if it's time to stop.
fn Vehicle.wait_briefly(edit self) -> Bool {
  tasks.sleep(@settings.lease / 100 * @rng.between(2, 10)) is :woke
}

// All of the asking is done off the floor, where a slow controller can't make the vehicle overstay.
fn Vehicle.reserve_route(edit self) -> List<Leg> {
  var route = List<Leg>(), choices = copy @floor.zones
  for _ in 0..@rng.between(1, max_route_zones) {
    zone = @rng.choice(choices) else break
    @tickets += 1
    expires = match @request(@tickets, zone) else break {
      :granted(time) => time
      :refused if @settings.fault == :reckless =>
        Clock.monotonic_micros() + @settings.lease.micros()
      :refused => break
    }

    route.push(Leg { ticket: @tickets, zone, expires })
    choices = @floor.zones.filter(
      next => next.area.intersects(zone.area) and route.all(leg => leg.zone != next)
    )
  }

  route
}

fn Vehicle.follow(edit self, route: [Leg]) {
  for leg in route {
    // Half a lease is far more than a crossing takes, which allows for a busy machine.
    time_left = leg.expires - Clock.monotonic_micros()
    if time_left > @settings.lease.micros() / 2 and not tasks.is_canceled() {
      @log(:enter(leg.zone))
      _ = @wait_briefly()
      @log(:exit(leg.zone))
    }

    // The log has to show the release before the controller can give the zone to another vehicle.
    @log(:release(leg.ticket, leg.zone))
    @send(:release, leg.ticket, leg.zone)
  }
}

fn Vehicle.log(self, event: Event) { journal.log(Clock.monotonic_micros(), event, @floor) }

// A message is lost if the controller is down. That's safe, since every grant expires.
fn Vehicle.send(edit self, verb: protocol.Verb, ticket: Int, zone: Zone) {
  link = @link else return
  message = Message { verb, vehicle: @settings.id, ticket, zone }
  link.connection.add(message.line(@floor)) catch _ { @link = none }
}

// Returns none if the controller is down, or goes down before it replies.
fn Vehicle.request(edit self, ticket: Int, zone: Zone) -> Reply? {
  if @link is none {
    connection = net.connect_at(@settings.socket) catch _ { return none }
    @link = Link { connection, lines: streams.LineReader.new(system.no_limit) }
  }

  @send(:request, ticket, zone)
  edit link = @link else return none
  if link.connection.next_line(edit link.lines) catch _ { false } {
    return protocol.parse_reply(link.lines.line())
      else fail error.other("the controller sent a line that isn't a reply")
  }

  @link = none
  none
}
