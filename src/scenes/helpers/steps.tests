// The changes that a generated test makes to incidents on examples/city.roads.

pub type Few = Int where 0 <= it <= 2
pub type Spot = Int where 0 <= it <= 4
pub type Queue = Int where 0 <= it <= 12  // in steps of 700 m

pub type Step =
  | publish(Few, Spot, Queue)
  | queue(Few, Queue)
  | range(Few, Queue?, Queue?)
  | divert(Few, Spot)
  | clear(Few)

const diversions: List<Text> = ["-", "Airport", "Market", "Docks", "Stadium"]

const spots: List<Text> = [
  "upper-1 3500", "upper-2 1500", "upper-3 6000", "ramp 100", "lower-2 1500",
]

pub fn request_for(step: Step) -> Text {
  match step {
    :publish(name, spot, queue) => "PUBLISH n{name} {spots[spot]} {queue * 700} Crash"
    :queue(name, queue) => "QUEUE n{name} {queue * 700}"
    :range(name, least, lead) => "RANGE n{name} {setting_for(least)} {setting_for(lead)}"
    :divert(name, exit) => "DIVERT n{name} {diversions[exit]}"
    :clear(name) => "CLEAR n{name}"
  }
}

fn setting_for(steps: Queue?) -> Text {
  if steps is some(count) { "{count * 700}" } else { "-" }
}
