// An incident, and the rules for what one sign is told about it.
import ./approach { Approach, walk_back }
import ./drives { drive_length, is_drive }
import ./network { Network, Place, RoadId }
import ./words { Message, Metres, Name, Position }

// A name can be used again once its incident has cleared, but an id never is.
pub type IncidentId = Text

// `queue` is the driving distance from the back of the queue to the incident.
pub data Incident { id: IncidentId, position: Position, queue: Metres, message: Message }

// What the broker was started with.
pub data City { network: Frozen<Network>, warning_distance: Metres }

pub data Warning { incident: Name, distance: Metres, queue: Metres, message: Message }

pub type Warnings = Map<IncidentId, Warning>

// An incident that has been found in the network, along with the ways to drive to it.
pub type Mapped {
  pub readonly name: Name,
  pub readonly incident: Incident,
  pub readonly warning_distance: Metres,
  pub readonly approach: Approach,
}
  claim @approach.limit >= @warning_distance

pub fn Mapped.new(city: City, name: Name, incident: Incident) -> Mapped {
  claim if succeeds {
    result.name == name
      and result.incident == incident
      and result.warning_distance == city.warning_distance
      and identical(result.approach.network, city.network)
      and result.approach.target == city.network.locate(incident.position)
  }

  place = city.network.locate(incident.position)
  approach = walk_back(city.network, place, city.warning_distance)
  Mapped { name, incident, warning_distance: city.warning_distance, approach }
}

pub fn Mapped.warning_for(self, sign: Place) -> Warning? {
  require @approach.network.contains(sign)

  // **Only traffic that can get there is warned.** There's a real drive from the sign to the
  // incident, of the length that the sign is told, and within the warning distance.
  claim if result is some(warning) {
    route = @approach.route_from(sign)
    is_drive(@approach.network, sign, route, @approach.target)
      and warning.distance == drive_length(@approach.network, sign, route, @approach.target)
      and warning.distance <= @warning_distance
  }

  claim if result is some(warning) {
    warning.incident == @name
      and warning.queue == @incident.queue
      and warning.message == @incident.message
  }

  distance = try @approach.distance_from(sign)
  if distance > @warning_distance { return none }
  Warning { incident: @name, distance, queue: @incident.queue, message: @incident.message }
}

// **All traffic that can get there is warned,** and by no route is it nearer than it's told.
pub proof fn no_sign_is_missed(mapped: Mapped, sign: Place, route: [RoadId]) {
  spec length = drive_length(mapped.approach.network, sign, route, mapped.approach.target)

  require is_drive(mapped.approach.network, sign, route, mapped.approach.target)
  require length <= mapped.warning_distance

  claim mapped.warning_for(sign) is some(warning) and warning.distance <= length

  approach.no_drive_is_shorter(mapped.approach, sign, route)
}
