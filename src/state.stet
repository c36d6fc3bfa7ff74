// The open incidents, which are saved, and the changes that operators make to them.
import server/saved_state
import server/store
import ./network { Network }
import ./rejection { Rejection }
import ./words { Message, Metres, Name, Position }

const max_incidents = 1_000

// `queue` is the driving distance from the back of the queue to the incident.
pub data Incident { position: Position, queue: Metres, message: Message }

pub type State { incidents: store.Table<Name, Incident> = store.Table() }

pub State is store.Tables

pub State is saved_state.Stored {
  fn rules(_before: State, _after: State, edit _tx: saved_state.Tx) {}
}

pub const database = saved_state.Database<State>.new()

pub fn State.publish(edit self, network: Network, name: Name, incident: Incident) {
  _ = network.locate(incident.position)
  if @incidents.has(name) { fail Rejection.exists }
  if @incidents.size() >= max_incidents { fail Rejection.too_many }
  @incidents.insert(name, incident)
}
