// The preview's state, and what the user can do to it. This module knows nothing about the
// terminal.
import ./screen { Screen }

pub type App { pub readonly screen: Screen }

pub fn App.new() -> App { App { screen: Screen { diameter: 29 } } }
