// The plant that callers share. A change runs on a draft, so if it fails or panics, the plant stays
// as it was and the other connections carry on.
import shared_state { SharedState }
import ./line { Line }

pub shared port Shared = SharedState<Plant>

pub data Plant { line: Line = Line.new() }

pub fn new() -> SharedState<Plant> { shared_state.new(Plant {}) }
