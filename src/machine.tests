// The real daemon, its helper processes and its commands, on a simulated machine.
import json
import net
import streams
import system
import server/scenarios { CommandResult, main_host, run_command, write_file }
import ./graves { Edit }
import ./main
import ./protocol { Correct, Request }
import ./samples { polish_rules, sample_graves }

pub fn with_daemon(scene: fn()) { with_helpers(() => main.main(), scene) }

// The daemon's helpers run `helper` in place of the program's own code.
pub fn with_helpers(helper: concurrent fn() -> u8, scene: fn()) {
  scenarios.run(main.main, autostart: false, other_programs: _ => helper(), () => {
    main_host().start_service("serve")
    scene()
  })
}

// The daemon has loaded graves.csv, which is the sample. Its rules are in polish.rules, but aren't
// in force.
pub fn with_sample(scene: fn()) {
  with_daemon(() => {
    load_sample()
    scene()
  })
}

pub fn load_sample() {
  write_file("polish.rules", polish_rules)
  _ = load(sample_graves)
}

// Returns what the command prints.
pub fn load(rows: [u8]) -> Text {
  write_file("graves.csv", rows)
  output("load graves.csv")
}

// Runs a command that has to succeed.
pub fn output(arguments: Str) -> Text {
  ran = run_command(arguments)
  expect ran.exit_code == 0 and ran.stderr == ""
  ran.stdout
}

// Returns the ids that a search prints.
pub fn found(arguments: Str) -> Text {
  output(arguments).lines().map(line => line.cut('\t').0).join(" ")
}

pub fn refusal(message: Str) -> CommandResult {
  CommandResult { exit_code: 1, stderr: "reindex: {message}\n" }
}

// Sends all the requests at once on one connection, and returns the lines that come back.
pub fn talk(requests: [Str]) -> List<Text> {
  var responses = List<Text>()
  main_host().run_function(() => {
    exchange(requests, edit responses) catch _ {}  // The caller sees that responses are missing.
  })

  responses
}

fn exchange(requests: [Str], edit responses: List<Text>) {
  connection = net.connect_at("./reindex.sock")
  connection.add(requests.join("\n"))
  _ = Net.shutdown(connection)
  var lines = streams.LineReader.new(system.no_limit)
  while connection.next_line(edit lines) { responses.push(lines.line().utf8_lossy()) }
}

// Returns the request that makes these edits.
pub fn correction(edits: List<Edit>) -> Text { json.encode(Request.correct(Correct { edits })) }

pub const put_nowak = `{"op":"correct","edits":[{"put":{"id":"a","surname":"Nowak","details":""}}]}`
pub const find_nowak = `{"op":"search","name":"NOWAK"}`

pub const nowak_found =
  `{"reply":"found","position":1,"graves":[{"id":"a","surname":"Nowak","details":""}]}`
