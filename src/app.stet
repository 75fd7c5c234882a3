// What the breeder is looking at, and the ways to change that. It knows nothing about keys.
import ./cross { Cross }

// The state is copied for each key, so the large parts are shared.
pub type App { pub readonly cross: Frozen<Cross> }

pub fn App.new(take cross: Cross) -> App { App { cross: Frozen.of(cross) } }
