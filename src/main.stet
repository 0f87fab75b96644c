import cli
import io
import ./daemon
import ./helper

// Searches gravestones by surname, and changes the spelling rules without stopping.
data Options {
  dir: cli.File?,  // the folder with the daemon's journal and socket (default: graves)
  command: Command,
}

Options is cli.Cli { dir as "-d --dir FOLDER", command as "COMMAND" }

type Command =
  | serve(Serve)  // run the daemon
  | helper        // be a search helper (only the daemon runs this)

data Serve is cli.Cli {
  patience: Patience = 1m,  // how long a helper may be silent before it's killed
}

type Patience = Duration where it > 0s

fn main() -> u8 {
  Options { dir, command } = cli.read<Options>("reindex") catch e { return cli.report(e) }
  folder: Path = if dir is some(given) { given.path() } else { "graves" }
  match command {
    :serve(options) => daemon.run(folder, options.patience) catch e {
      return io.report(1, "reindex: {e}")
    }
    :helper => helper.run() catch e { return io.report(1, "reindex helper: {e}") }
  }

  0
}
