// Loads the design from its file, at the start and at each reload.
import io
import ./design { Design }

pub data LoadError { message: Text }

pub fn load(path: Path) -> Design {
  text = read_first(path) catch e { fail LoadError { message: e.unquoted() } }
  parse(path, text)
}

// A design that's piped or redirected is read as standard input, and not by its name. The terminal
// only takes over as standard input once that's been read to its end.
fn read_first(path: Path) -> Text {
  if Terminal.is_terminal(:input) or not io.is_same_file(path, "/dev/stdin") {
    return io.read_text(path)
  }

  io.read_stdin().into_text() else fail io.error(path, :not_utf8)
}

fn parse(path: Path, text: Str) -> Design {
  design.parse(text) catch e { fail LoadError { message: "{path.display()}: {e}" } }
}

// A pipe will do for the first load, but reading it again could wait for ever.
pub fn load_again(path: Path) -> Design {
  stat = io.stat(path) catch e { fail LoadError { message: e.unquoted() } }
  found = stat else fail LoadError { message: io.error(path, :missing).unquoted() }
  if found.kind != :file {
    fail LoadError { message: "{path.display()}: only a plain file can be reloaded" }
  }

  text = io.read_text(path) catch e { fail LoadError { message: e.unquoted() } }
  parse(path, text)
}
