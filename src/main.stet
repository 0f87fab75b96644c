import cli
import io
import ./helper

// Searches gravestones by surname, and changes the spelling rules without stopping.
type Command =
  | helper  // be a search helper (only the daemon runs this)

Command is cli.Cli

fn main() -> u8 {
  command = cli.read<Command>("reindex") catch e { return cli.report(e) }
  match command {
    :helper => helper.run() catch e { return io.report(1, "reindex helper: {e}") }
  }

  0
}
