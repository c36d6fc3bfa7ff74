// Where the connected signs are, and which of them each open incident concerns.
import ./incidents { Incident, Mapped }
import ./network { Place, RoadId }
import ./words { Name }

pub type SignId = Int

// The signs that have been in an open incident's range, and so may be owed its clear. `text_size`
// is that of its name and message.
pub data Audience { signs: Set<SignId> = Set(), text_size: Size }

fn Audience.new(name: Name, incident: Incident) -> Audience {
  Audience { text_size: name.size + incident.message.size }
}

pub type Audiences {
  pub readonly places: Map<SignId, Place> = Map(),
  pub readonly on_road: Map<RoadId, Set<SignId>> = Map(),
  pub readonly by_incident: Map<Name, Audience> = Map(),
}
  claim every sign, place in @places { @on_road.get(place.road) is some(signs) and signs.has(sign) }

pub fn Audiences.new() -> Audiences { Audiences {} }

pub spec fn Audiences.has(self, name: Name, sign: SignId) -> Bool {
  @by_incident.get(name) is some(audience) and audience.signs.has(sign)
}

pub fn Audiences.has_anyone(self, name: Name) -> Bool {
  @by_incident.get(name) is some(audience) and not audience.signs.is_empty()
}

pub fn Audiences.connect(edit self, sign: SignId, place: Place) {
  @places[sign] = place
  @on_road.get_or_insert(place.road, Set()).add(sign)
}

pub fn Audiences.disconnect(edit self, sign: SignId) {
  claim every other, place in @places { other != sign and (old @places).get(other) == place }
  claim every name: Name, other: SignId {
    if other != sign and (old self).has(name, other) { @has(name, other) }
  }

  place = @places.swap_remove(sign) else return
  @on_road[place.road].swap_remove(sign)
  if @on_road[place.road].is_empty() { @on_road.swap_remove(place.road) }
  for _, edit audience in @by_incident { audience.signs.swap_remove(sign) }
}

pub fn Audiences.add(edit self, name: Name, incident: Incident, sign: SignId) {
  @by_incident.get_or_insert(name, Audience(name, incident)).signs.add(sign)
}

pub fn Audiences.add_all_in_range(edit self, name: Name, mapped: Mapped) {
  claim every sign, place in @places {
    if mapped.warns(place) { @has(name, sign) }
  }

  claim every other: Name, sign: SignId {
    if (old self).has(other, sign) { @has(other, sign) }
  }

  edit audience = @by_incident.get_or_insert(name, Audience(name, mapped.incident))
  spec at_first = audience.signs
  roads = mapped.approach.roads()
  for road in roads {
    invariant every sign in at_first { audience.signs.has(sign) }
    invariant every sign, place in @places {
      if mapped.warns(place) { audience.signs.has(sign) or _rest.has(place.road) }
    }

    spec earlier = audience.signs
    signs = @on_road.get(road) else continue
    for sign in signs {
      invariant every other in earlier { audience.signs.has(other) }
      invariant every other, place in @places {
        if signs.has(other) and mapped.warns(place) {
          audience.signs.has(other) or _rest.has(other)
        }
      }

      if mapped.approach.distance_from(@places[sign]) is not none { audience.signs.add(sign) }
    }
  }
}

// Forgets the audience of an incident that has cleared, and returns it.
pub fn Audiences.dismiss(edit self, name: Name) -> Audience? { @by_incident.swap_remove(name) }

// How many signs are connected, how many warnings they have, counting those that were dropped, and
// the size of all those warnings' names and messages.
pub data Totals { signs: Int, warnings: Int = 0, text_size: Int = 0 }

pub fn Audiences.totals(self) -> Totals {
  var totals = Totals { signs: @places.size }
  for _, audience in @by_incident {
    totals.warnings += audience.signs.size
    totals.text_size += audience.signs.size * audience.text_size
  }

  totals
}
