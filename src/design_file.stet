// Loads the design from its file, at the start and at each reload.
import io
import ./design { Design }

pub data LoadError { message: Text }

pub fn load(path: Path) -> Design {
  text = io.read_text(path) catch e { fail LoadError { message: e.unquoted() } }
  design.parse(text) catch e { fail LoadError { message: "{path.display()}: {e}" } }
}
