// The commands for graves and saved searches. Others are in loading, rules_files and
// switching.tests.
import system
import tasks
import server/scenarios { CommandResult, main_host, run_command }
import ./machine { found, output, put_nowak, refusal, talk, with_daemon, with_sample }

test "a grave is added, corrected and removed" with scenarios {
  with_daemon(() => {
    expect output("put A-1 Novak 'Jan, 1901'") == "saved: position 1, records 1\n"
    _ = output("put A-1 Nowak 'Jan, 1907'")
    expect output("search Novak") == ""
    expect output(each("search nowak", "show A-1")) == "A-1\tNowak\tJan, 1907\n"
    expect output("remove A-1") == "saved: position 3, records 0\n"
    expect run_command("show A-1")
      == CommandResult { exit_code: 1, stderr: "reindex: there's no grave A-1\n" }
  })
}

test "a search lists graves by their ids, compared byte by byte" with scenarios {
  with_sample(() => {
    for id in ["A-10", "a-1", "A-9"] { _ = output("put {id} Kowalski ''") }
    expect found("search Kowalski") == "A-1 A-10 A-9 a-1"
  })
}

test "a soft hyphen counts as a letter, and I isn't the capital of ı" with scenarios {
  with_sample(() => {
    for command in ["put E-1 No\u{ad}wak ''", "put E-2 IŞIK ''"] { _ = output(command) }
    expect found("search Nowak") == "C-3"
    expect found("search Işık") == "" and found("search işik") == "E-2"
  })
}

test "a put is an edit only if it differs from its grave, even just in case or spacing"
    with scenarios {
  with_sample(() => {
    expect output("put A-1 Kowalski 'Jan, 1851-1919'")
      == "saved: position 6, records 6, unchanged 1\n"
    expect output("put A-1 KOWALSKI 'Jan, 1851-1919'") == "saved: position 7, records 6\n"
    expect output("put A-1 KOWALSKI 'Jan, 1851-1919 '") == "saved: position 8, records 6\n"
  })
}

test "an accent that's encoded another way is an edit" with scenarios {
  with_daemon(() => {
    _ = output("put a Szyma\u{144}ski \u{f3}")
    command: Str = each("put a Szyman\u{301}ski \u{f3}", "put a Szyma\u{144}ski o\u{301}")
    expect output(command) == "saved: position 2, records 1\n"
  })
}

test "of volunteers who make the same put at once, just one makes an edit" with scenarios {
  with_daemon(() => {
    replies = simulate(only: [], () => tasks.map_index(3, _ => output("put a Nowak ''")))
    expect replies.sorted() == [
      "saved: position 1, records 1\n",
      "saved: position 1, records 1, unchanged 1\n",
      "saved: position 1, records 1, unchanged 1\n",
    ]
  })
}

test "a name that's typed in Latin-2 isn't saved as something else" with scenarios {
  with_daemon(() => {
    latin_2 = system.decode_file_name(concat([[0xa3], "uczak"]))  // Łuczak
    expect run_command("put a {latin_2} ''").exit_code == 2
    expect output("status") == "position 0, records 0\n"
  })
}

type HighByte = u8 where it >= 0x80

test "no text that's saved or searched for may have a stray byte" (byte: HighByte) with scenarios {
  command: Str = each("put ? Lis x", "put a ? x", "put a Lis ?", "search ?", "save-search ? a")
  with_daemon(() => {
    _ = output("put a Lis ''")
    _ = output(command.replace("?", "Łuczak"))
    ran = run_command(command.replace("?", system.decode_file_name(concat(["a", [byte], "b"]))))
    expect ran.exit_code == 2 and ran.stderr.contains("must be in UTF-8")
  })
}

test "an id or a surname may have 1,000 bytes, and no more" with scenarios {
  with_sample(() => {
    longest = "ż".repeat(500)
    expect output("put {longest} {longest} ''") == "saved: position 7, records 7\n"
    expect found("search {longest}") == longest

    for (id, surname) in [(longest + "a", longest), (longest, longest + "a")] {
      expect run_command("put {id} {surname} ''").exit_code == 2
      expect talk([put_nowak.replace(`"a"`, "\"{id}\"").replace("Nowak", surname)])[0]
        .starts_with(`{"reply":"error","code":"invalid"`)
    }

    expect output("status") == "position 7, records 7\n"
  })
}

test "saved searches are listed, replaced and forgotten, and outlast a power cut" with scenarios {
  with_daemon(() => {
    expect run_command("save-search Nowak a").stderr == "reindex: there's no grave a\n"
    _ = output("put a Nowak ''")
    for name in ["Nowak", "Novak", "Lis"] { _ = output("save-search {name} a") }
    _ = output("save-search Novak a --optional")
    _ = output("forget-search Lis a")
    expect run_command("forget-search Lis a").exit_code == 1

    main_host().power_loss()
    main_host().start()
    expect output("status").lines() == [
      "position 1, records 1",
      "required search for Nowak (grave a)",
      "optional search for Novak (grave a)",
    ]
  })
}

test "a required search whose grave is gone blocks a switch until it's forgotten" with scenarios {
  with_sample(() => {
    for command in ["save-search Nowak C-3", "remove C-3"] { _ = output(command) }
    expect run_command("save-search --optional Nowak C-3") == refusal("there's no grave C-3")
    expect run_command("forget-search nowak C-3") == refusal("there's no such saved search")
    refused = run_command("rebuild polish.rules")
    expect refused.exit_code == 1 and refused.stdout.starts_with("refused")

    _ = output("forget-search Nowak C-3")
    expect output("rebuild polish.rules").starts_with("switched: position 7, records 5\n")
  })
}

test "a command fails if there's no daemon" with scenarios {
  scenarios.run(main, autostart: false, () => { expect run_command("status").exit_code == 1 })
}
