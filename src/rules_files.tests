// Which files `try` and `rebuild` take, and how `rules` prints them back.
import server/scenarios { CommandResult, main_host, run_command, start_command, write_file }
import ./machine { found, output, refusal, talk, with_daemon, with_sample }
import ./samples { polish_rules }

fn no_rule() -> CommandResult {
  refusal(
    "no rule was found in the file, so nothing was changed. To have no rules, add --allow-empty"
  )
}

test "a file with no rules in it doesn't replace ours" with scenarios {
  text: List<u8> = each([], concat(["# none"]), polish_rules.replace("\n", "\r"))
  with_sample(() => {
    _ = output("rebuild polish.rules")
    write_file("new.rules", text)
    for command in ["rebuild", "try"] { expect run_command("{command} new.rules") == no_rule() }
    expect output("status") == "position 6, records 6\n" and output("rules").bytes == polish_rules
    expect found("search Kowalski") == "A-1 A-2 B-7"
  })
}

test "the rules can be emptied by --allow-empty, or on the socket" with scenarios {
  with_sample(() => {
    write_file("empty.rules", "")
    expect run_command("rebuild polish.rules").exit_code == 0
    for (file, matches) in [("empty.rules", 1), ("polish.rules", 3)] {
      switched = run_command("rebuild --allow-empty {file}").stdout
      expect switched.starts_with("switched: position 6, records 6\n")
      graves = output("search Kowalski")
      expect graves.starts_with("A-1\t") and graves.lines().size == matches

      main_host().kill()
      main_host().start()
      expect output("search Kowalski") == graves
    }

    expect talk([`{"op":"rebuild","rules":""}`])[0].starts_with(`{"reply":"switched"`)
  })
}

table Line | text: Str           | is_rule: Bool {
  empty    | ""                  | false
  spaces   | " \t\u{a0}\u{200b}" | false
  comment  | "# w -> v"          | false
  indented | " # none\rw -> v"   | false
  rule     | "w -> v # German"   | true
  dropping | "^von$ ->"          | true
}

type Lines = List<Line> where it.size <= 3

test "a command takes a file only if it has a rule, or is allowed to be empty" (
  lines: Lines,
  is_from_windows: Bool,
  is_trial: Bool,
  is_allowed: Bool,
) with scenarios {
  with_daemon(() => {
    write_file("new.rules", "a -> b")
    _ = output("rebuild new.rules")
    texts = lines.map(line => line.text)
    text = if is_from_windows { "\u{feff}" + texts.join("\r\n") } else { texts.join("\n") }
    write_file("new.rules", text)

    command: Str = if is_trial { "try" } else { "rebuild" }
    ran = run_command("{command} new.rules" + if is_allowed { " --allow-empty" } else { "" })
    if is_allowed or lines.any(line => line.is_rule) {
      expect ran.exit_code == 0 and output(if is_trial { "rules --trial" } else { "rules" }) == text
    } else {
      expect output("rules") == "a -> b" and output("status") == "position 0, records 0\n"
      expect ran == no_rule()
    }
  })
}

test "the rules are read back byte for byte, after a power cut too" with scenarios {
  text: Str = each("w -> v", "\u{feff}# \u{1b}[2J\u{0}\u{202e}\r\n\n\tó ->  o # \"ó\"\r \n\n")
  with_daemon(() => {
    expect output("rules") == ""
    write_file("new.rules", text)
    _ = output("rebuild new.rules")
    expect output("rules") == text

    main_host().power_loss()
    main_host().start()
    expect output("rules") == text
  })
}

test "rules can't control a terminal" with scenarios {
  with_daemon(() => {
    write_file("new.rules", "w\t-> v # \u{1b}[2J\r")
    _ = output("rebuild new.rules")
    command = start_command("rules", has_terminal: true)
    expect command.wait_for_exit(1s) == 0
    expect command.terminal_output() == "w\t-> v # \u{fffd}[2J\u{fffd}"
  })
}
