// The built-in zone controller.
pub module

import conns { Conns }
import error
import io
import json { Json }
import net
import streams
import system
import tasks
import records/events { Time, VehicleId }
import records/floor { Floor, Zone }
import ./faults { Fault }
import ./journal
import ./protocol { Message, Reply }

pub data Settings { socket: Path, state: Path, lease: Duration, fault: Fault? }

data Lease { holder: VehicleId, ticket: Int, zone: Zone, expires: Time }

Lease is Json

type Client { lines: streams.LineReader, vehicle: VehicleId? = none }

type Controller {
  floor: read Floor,
  settings: Settings,
  leases: List<Lease>,
  connections: Conns<Int>,
  clients: Map<Int, Client> = Map(),
  accepted: Int = 0,
}

fn load(settings: Settings) -> List<Lease> {
  if settings.fault == :forgetful { return [] }
  saved = io.read(settings.state) catch io.Error { reason: :missing, .. } { return [] }
  json.decode<List<Lease>>(saved)
}

// Serves vehicles until the process is stopped.
pub fn serve(floor: Floor, settings: Settings) {
  limits = conns.Limits {
    max_unsent_bytes: system.no_limit,
    max_connections: system.no_limit,
    idle_timeout: forever,
    write_timeout: forever,
  }

  var controller = Controller {
    floor,
    settings,
    leases: load(settings),
    connections: Conns.new(limits),
  }

  listener = net.listen_at(settings.socket)
  while not tasks.is_canceled() {
    controller.connections.wait_and_accept([listener.id()])
    while controller.connections.next() is some(event) { controller.handle(event) }
  }
}

fn Controller.handle(edit self, take event: conns.Event<Int>) {
  match take event {
    :accepted(connection, _) => {
      @accepted += 1
      error.check(@connections.add(@accepted, connection), "a connection couldn't be added")
      @clients[@accepted] = Client { lines: streams.LineReader.new(system.no_limit) }
    }
    :data(key, bytes) => for message in @read_messages(key, bytes) {
      match message.verb {
        // If the vehicle has gone, its grant stands until it expires.
        :request => _ = @connections.send(key, @request(message).line())
        :release => @release(message)
      }
    }
    :read_closed(key) => @connections.close(key)
    :closed(key, _) => {
      vehicle = @clients.swap_remove(key)?.vehicle
      if @settings.fault == :hasty { @leases.retain(lease => lease.holder != vehicle) }
    }
    :writable(_) => {}
  }
}

fn Controller.read_messages(edit self, key: Int, take bytes: List<u8>) -> List<Message> {
  edit client = @clients.get(key) else panic("a client is kept until its connection closes")
  var messages = List<Message>()
  while client.lines.next_from_buffer(edit bytes, false) {
    message = protocol.parse_message(client.lines.line(), @floor)
      else fail error.other("a vehicle sent a line that isn't a message")
    client.vehicle = message.vehicle
    messages.push(message)
  }

  messages
}

fn Controller.is_in_the_way(self, lease: Lease, message: Message) -> Bool {
  if lease.holder == message.vehicle { return false }
  if @settings.fault == :shortsighted { return lease.zone == message.zone }
  lease.zone.area.intersects(message.zone.area)
}

fn Controller.request(edit self, message: Message) -> Reply {
  now = Clock.monotonic_micros()
  @leases.retain(lease => lease.expires > now)
  if @leases.any(lease => @is_in_the_way(lease, message)) { return :refused }

  Message { vehicle, ticket, zone, .. } = message
  expires = now + @settings.lease.micros()
  @leases.push(Lease { holder: vehicle, ticket, zone, expires })

  // Save, then log, then reply, so that a kill in between can only leave a zone unused. The file
  // needn't be synced, since a soak kills processes and not the machine.
  io.save(@settings.state, json.encode(@leases), durable: false)
  journal.log(now, :grant(vehicle, ticket, zone, expires), @floor)
  :granted(expires)
}

// This is saved with the next grant. If it's lost, the zone is only free a little later.
fn Controller.release(edit self, message: Message) {
  Message { vehicle, ticket, zone, .. } = message
  @leases.retain(lease => (lease.holder, lease.ticket, lease.zone) != (vehicle, ticket, zone))
}
