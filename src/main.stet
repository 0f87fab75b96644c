import cli
import error
import io
import system
import ./client { Connection }
import ./coordinator
import ./daemon
import ./graves { Expectation, Grave, Id, Name, SavedSearch }
import ./helper
import ./journal
import ./protocol { Correct, NewRules, ReadRules, Request, Search, Show }
import ./rules

// There's no way to the journal but the one that the coordinator's claims are about.
claim never uses journal.Journal.append except [coordinator.record]

claim never uses coordinator.record except [
  coordinator.Coordinator.commit,
  coordinator.Coordinator.switch_over,
]

// Searches gravestones by surname, and changes the spelling rules without stopping.
data Options {
  socket: cli.File?,  // the daemon's socket (default: reindex.sock)
  command: Command,
}

Options is cli.Cli { socket as "-s --socket PATH", command as "COMMAND" }

type Command =
  | serve(Serve)  // run the daemon
  | put(id: TypedId, surname: TypedName, details: TypedText)  // add a grave, or replace its record
  | remove(id: Id)  // remove a grave
  | load(file: cli.File)  // put each row of a CSV file with the columns id, surname and details
  | show(id: Id)  // print one grave
  | search(name: TypedName, WhichRules)  // print the graves whose surnames match
  | save_search(name: TypedName, id: Id, SaveSearch)  // check that new rules find ID by NAME
  | forget_search(name: Name, id: Id)  // stop checking that
  | rebuild(rules: cli.File, RulesFile)  // index under new rules, and switch over if they pass
  | try_rules(rules: cli.File, RulesFile)  // index under new rules as a trial, without switching
  | cancel  // give up the trial or rebuild that's under way
  | report  // print the reply to the last try or rebuild
  | rules(WhichRules)  // print the rules in force
  | status  // say how things stand
  | helper  // be a search helper (only the daemon runs this)

Command is cli.Cli { try_rules as "try" }

data Serve {
  dir: cli.File?,           // the folder for the journal (default: graves)
  patience: Patience = 1m,  // how long a helper may be silent before it's killed
}

Serve is cli.Cli { dir as "--dir FOLDER" }

data SaveSearch is cli.Cli {
  optional: Bool,  // only report it if new rules don't find the grave
}

data RulesFile is cli.Cli {
  allow_empty: Bool,  // take the file even if it has no rule
}

data WhichRules is cli.Cli {
  trial: Bool,  // use the trial's rules, and not those in force
}

type Patience = Duration where it > 0s

// An argument's stray bytes arrive as private-use characters, which no search would find.
type TypedId = Id where is_utf8(it), "must be in UTF-8"
type TypedName = Name where is_utf8(it), "must be in UTF-8"
type TypedText = Text where is_utf8(it), "must be in UTF-8"

fn is_utf8(argument: Str) -> Bool { system.raw_name_bytes(argument).utf8() is not none }

fn ask(socket: Path, request: Request) -> u8 {
  var connection = Connection.open(socket)
  client.print(connection.ask(request))
}

// An empty file is more often a mistake, such as a failed command's output, than a wish for no
// rules.
fn read_rules(file: Path, options: RulesFile) -> NewRules {
  source = io.read_text(file)
  if rules.is_empty(source) and not options.allow_empty {
    fail error.other(
      "no rule was found in the file, so nothing was changed. To have no rules, add --allow-empty"
    )
  }

  NewRules { rules: source }
}

fn run(socket: Path, command: Command) -> u8 {
  match command {
    :serve(options) => {
      folder: Path = if options.dir is some(given) { given.path() } else { "graves" }
      daemon.run(socket, folder, options.patience)
      0
    }
    :put(id, surname, details) => {
      ask(socket, :correct(Correct { edits: [:put(Grave { id, surname, details })] }))
    }
    :remove(id) => ask(socket, :correct(Correct { edits: [:remove(id)] }))
    :load(file) => {
      var connection = Connection.open(socket)
      client.print(connection.load_csv(file.path()))
    }
    :show(id) => ask(socket, :show(Show { id }))
    :search(name, which) => ask(socket, :search(Search { name, trial: which.trial }))
    :save_search(name, grave, options) => {
      search = SavedSearch { name, grave }
      ask(socket, :save_search(Expectation { search, required: not options.optional }))
    }
    :forget_search(name, grave) => ask(socket, :forget_search(SavedSearch { name, grave }))
    :rebuild(file, options) => ask(socket, :rebuild(read_rules(file.path(), options)))
    :try_rules(file, options) => ask(socket, :try_rules(read_rules(file.path(), options)))
    :cancel => ask(socket, :cancel)
    :report => ask(socket, :report)
    :rules(which) => ask(socket, :rules(ReadRules { trial: which.trial }))
    :status => ask(socket, :status)
    :helper => {
      helper.run()
      0
    }
  }
}

fn main() -> u8 {
  options = cli.read<Options>("reindex") catch e { return cli.report(e) }
  socket: Path = if options.socket is some(given) { given.path() } else { "./reindex.sock" }
  run(socket, options.command) catch e { io.report(1, "reindex: {e}") }
}
