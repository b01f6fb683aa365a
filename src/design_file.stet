// Loads the design from its file, at the start and at each reload.
import io
import ./design { Design }

pub data LoadError { message: Text }

pub fn load(path: Path) -> Design {
  text = io.read_text(path) catch e { fail LoadError { message: e.unquoted() } }
  design.parse(text) catch e { fail LoadError { message: "{path.display()}: {e}" } }
}

// A pipe will do for the first load, but reading it again could wait for ever.
pub fn load_again(path: Path) -> Design {
  stat = io.stat(path) catch e { fail LoadError { message: e.unquoted() } }
  found = stat else fail LoadError { message: io.error(path, :missing).unquoted() }
  if found.kind != :file {
    fail LoadError { message: "{path.display()}: only a plain file can be reloaded" }
  }

  load(path)
}
