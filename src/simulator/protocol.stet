// What a vehicle and the controller say to each other on the socket, a line at a time.
import records/events { Time, VehicleId }
import records/floor { Floor, Zone }

pub type Verb = request | release

// Only a request gets a reply.
pub data Message { verb: Verb, vehicle: VehicleId, ticket: Int, zone: Zone }
pub type Reply = granted(expires: Time) | refused

pub fn Message.line(self, floor: Floor) -> Text {
  "{@verb.name} {@vehicle} {@ticket} {floor.name(@zone)}\n"
}

pub fn parse_message(line: [u8], floor: Floor) -> Message? {
  [verb, vehicle, ticket, zone] = (try line.utf8()).words().list() else return none
  Message {
    verb: try Verb.from_name(verb),
    vehicle: try VehicleId.read(vehicle),
    ticket: try ticket.to_int(),
    zone: try floor.find(zone),
  }
}

pub fn Reply.line(self) -> Text {
  match self {
    :granted(expires) => "granted {expires}\n"
    :refused => "refused\n"
  }
}

pub fn parse_reply(line: [u8]) -> Reply? {
  match (try line.utf8()).words().list() {
    ["granted", expires] => :granted(try events.parse_time(expires))
    ["refused"] => :refused
    else => none
  }
}
