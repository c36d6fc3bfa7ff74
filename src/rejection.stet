// Why a request is refused. The client is sent `ERR` and the name of the case.
pub type Rejection =
  | exists            // An open incident already has that name.
  | too_many          // As many incidents are open as the broker allows.
  | no_such_incident  // No open incident has that name.
  | no_such_exit      // The network has no exit of that name.
