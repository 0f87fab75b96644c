// The command line's end of the socket.
import csv
import error
import io
import json
import net
import printf
import streams
import system
import ./changes { Change, Matches }
import ./clashes
import ./graves { Edit, Grave, Miss, SavedSearch }
import ./protocol { Correct, Request, Response, Saved, Status, max_request_bytes, problem }

// A CSV file is sent in pieces of up to this size, so that searches are answered between them. A
// longer row goes by itself.
const load_batch_bytes = 64 << 10

pub type Connection { socket: net.Conn, lines: streams.LineReader }

pub fn Connection.open(socket: Path) -> Connection {
  Connection { socket: net.connect_at(socket), lines: streams.LineReader.new(system.no_limit) }
}

fn as_line(request: Request) -> Text { "{json.encode(request)}\n" }

// The connection may close, be reset or break off in the middle of a line, even while the request
// is being sent. None of those shows what the daemon did.
pub fn Connection.ask(edit self, request: Request) -> Response {
  is_answered = {
    @socket.add(as_line(request))
    @socket.next_line(edit @lines)
  } catch _ {
    false
  }

  if not is_answered {
    fail error.other("the daemon stopped before it answered, so this may or may not have been done")
  }

  json.decode<Response>(@lines.line())
}

// Reads the whole file first, so that one with a mistake in it changes nothing. Returns the
// response to the last piece that was sent, but with `unchanged` for the whole file.
pub fn Connection.load_csv(edit self, file: Path) -> Response {
  text = io.read_text(file)
  rows = csv.decode<Grave>(text, ',')
  if clashes.find(text, rows) is some(id) {
    return problem(:invalid, "two rows for grave {id} differ, so nothing was loaded")
  }

  if rows.first_where(is_too_long) is some(grave) {
    return problem(:invalid, "grave {grave.id} is over {max_request_bytes >> 20} MiB as a request")
  }

  var edits = List<Edit>(), size = 0, loaded = 0, unchanged = 0
  for at, grave in rows {
    if not edits.is_empty() and size + grave.text_bytes() > load_batch_bytes {
      response = @send_rows(replace(edit edits, []), loaded)
      :saved(piece) = response else return response
      (size, loaded) = (0, at)
      unchanged += piece.unchanged
    }

    size += grave.text_bytes()
    edits.push(:put(grave))
  }

  response = @send_rows(edits, loaded)
  :saved(piece) = response else return response
  :saved(Saved { ..piece, unchanged: unchanged + piece.unchanged })
}

fn is_too_long(grave: Grave) -> Bool {
  grave.text_bytes() > load_batch_bytes
    and as_line(:correct(Correct { edits: [:put(grave)] })).size > max_request_bytes
}

// If the piece isn't saved, this says how many rows already were.
fn Connection.send_rows(edit self, take edits: List<Edit>, loaded: Int) -> Response {
  response = @ask(:correct(Correct { edits })) catch e { problem(:outcome_unknown, "{e}") }
  :error(failure) = response else return response
  problem(failure.code, "after loading {loaded.with_noun("row", "rows")}: {failure.message}")
}

// Prints a response for a person, and returns the exit code.
pub fn print(response: Response) -> u8 {
  match response {
    :saved(saved) => {
      ending = if saved.unchanged == 0 { "" } else { ", unchanged {saved.unchanged}" }
      print_line("saved: position {saved.position}, records {saved.records}{ending}")
    }
    :found(found) => for grave in found.graves {
      Console.print([grave.id[..], grave.surname[..], grave.details[..]].map(safe).join("\t"))
    }
    :switched(switched) => {
      print_line("switched: position {switched.mark.position}, records {switched.mark.records}")
      print_missed(switched.missed)
      if switched.changes_position is some(position) and position != switched.mark.position {
        print_line("changes at position {position}")
      }

      print_changes(switched.changes)
    }
    :refused(refused) => {
      print_line("refused: the old helper stays")
      print_missed(refused.missed)
      return 1
    }
    :tried(tried) => {
      print_line("tried: position {tried.mark.position}, records {tried.mark.records}")
      print_missed(tried.missed)
      print_changes(tried.changes)
    }
    :canceled => print_line("canceled: the old helper stays")
    :rules(text) => print_rules(text.rules)
    :status(status) => print_status(status)
    :error(problem) => return io.report(1, "reindex: {system.unquoted_line(problem.message)}")
  }

  0
}

// A file or a pipe gets the very bytes, so that a rebuild can be given them.
fn print_rules(text: Str) {
  Stdout.write(if Terminal.is_terminal(:output) { safe_lines(text) } else { text })
}

fn print_status(status: Status) {
  print_line("position {status.position}, records {status.records}")
  if status.is_trying { print_line("a trial is under way") }
  if status.is_rebuilding { print_line("a rebuild is under way") }
  for saved in status.saved_searches { print_line(describe(saved.search, saved.required)) }
}

fn print_missed(missed: [Miss]) {
  for miss in missed {
    grave = miss.surname.map(name => "the grave's surname is {name}") else "the grave was removed"
    print_line("missed: {describe(miss.search, miss.required)}: {grave}")
  }
}

fn print_changes(changes: List<Change>?) {
  all = changes else return print_line("the old helper failed before it could list what changed")
  if all.is_empty() { print_line("no name gained or lost a match") }
  for change in all {
    print_matches(change.name, "gained", change.gained)
    print_matches(change.name, "lost", change.lost)
  }
}

fn print_matches(name: Str, verb: Str, matches: Matches) {
  if matches.graves == 0 { return }
  print_line(
    "{name} {verb} {matches.graves.with_noun("grave", "graves")}: {matches.examples.join(", ")}"
  )
}

fn describe(search: SavedSearch, required: Bool) -> Text {
  kind = if required { "required" } else { "optional" }
  "{kind} search for {search.name} (grave {search.grave})"
}

fn print_line(line: Str) { Console.print(safe(line)) }

// What other people have typed mustn't control the terminal.
fn safe(text: Str) -> Text { printf.replace_control_chars(text) }

// The same, but it keeps tabs and line endings. A CR by itself isn't one, and could hide a line.
fn safe_lines(text: Str) -> Text {
  text.split_text("\r\n").map(part => part.split('\n').map(safe_line).join("\n")).join("\r\n")
}

fn safe_line(line: Str) -> Text { line.split('\t').map(safe).join("\t") }

expect safe_lines("a\tb\r\n\nc\rd\u{1b}[2J\r") == "a\tb\r\n\nc\u{fffd}d\u{fffd}[2J\u{fffd}"
