// The `rebuild` and `try` commands, from what they print to what later searches find.
import tasks
import server/scenarios { CommandResult, main_host, run_command, write_file }
import ./machine { found, output, refusal, with_daemon, with_sample }
import ./samples { polish_rules }

test "rules that pass outlast a power cut, and rules that are refused don't" with scenarios {
  with_daemon(() => {
    _ = output("put a Nowak ''")
    _ = output("save-search Novak a")
    write_file("good.rules", "w -> v")
    expect output("rebuild good.rules").starts_with("switched: position 1, records 1\n")

    write_file("bad.rules", "w -> f")
    expect run_command("rebuild bad.rules") == CommandResult {
      exit_code: 1,
      stdout: "refused: the old helper stays\n"
        + "missed: required search for Novak (grave a): the grave's surname is Nowak\n",
    }

    main_host().power_loss()
    main_host().start()
    expect output("search Novak") == "a\tNowak\t\n" and output("search Nofak") == ""
  })
}

test "a switch reports the names that gained or lost matches, and can be asked again"
    with scenarios {
  with_daemon(() => {
    expect run_command("report").exit_code == 1
    write_file("graves.csv", "id,surname,details\na,Nowak,\nb,Novak,\nc,Lis,\n")
    _ = output("load graves.csv")
    _ = output("save-search Liss c --optional")
    write_file("new.rules", "w -> v\nss -> s")
    expect output("rebuild new.rules").lines() == [
      "switched: position 3, records 3",
      "liss gained 1 grave: lis",
      "novak gained 1 grave: nowak",
      "nowak gained 1 grave: novak",
    ]

    write_file("new.rules", "w -> v")
    report = output("rebuild new.rules")
    expect report.lines() == [
      "switched: position 3, records 3",
      "missed: optional search for Liss (grave c): the grave's surname is Lis",
      "liss lost 1 grave: lis",
    ]
    expect output("report") == report
  })
}

test "the last report outlasts a try of bad rules, but not a restart" with scenarios {
  with_sample(() => {
    _ = output("rebuild polish.rules")
    report = output("rebuild polish.rules")
    expect report.lines() == ["switched: position 6, records 6", "no name gained or lost a match"]
    write_file("bad.rules", "w")
    expect run_command("try bad.rules").exit_code == 1 and output("report") == report

    main_host().kill()
    main_host().start()
    expect run_command("report") == refusal("there's been no rebuild since the daemon started")
    expect found("search Kowalski") == "A-1 A-2 B-7"
  })
}

test "names that the rules drop entirely match each other" with scenarios {
  with_sample(() => {
    for command in ["put E-1 Von ''", "put E-2 De ''"] { _ = output(command) }
    expect found("search Von") == "E-1"
    write_file("new.rules", "^von$, ^de$ ->")
    expect output("rebuild new.rules").lines()
      == ["switched: position 8, records 8", "de gained 1 grave: von", "von gained 1 grave: de"]
    expect found("search Von") == "E-1 E-2"
  })
}

test "a refusal says what became of each grave that was missed" with scenarios {
  with_sample(() => {
    _ = output("rebuild polish.rules")
    _ = output("save-search Kovalsky A-1")
    _ = output("save-search Nowak C-4")
    _ = output("remove A-1")
    _ = output("put C-4 Nowicka ''")
    refused = run_command("rebuild polish.rules")
    expect refused.exit_code == 1
      and refused.stdout.lines() == [
        "refused: the old helper stays",
        "missed: required search for Kovalsky (grave A-1): the grave was removed",
        "missed: required search for Nowak (grave C-4): the grave's surname is Nowicka",
      ]
  })
}

test "a missed grave's surname is the one that it had at the switch" with scenarios {
  with_sample(() => {
    _ = output("save-search Szymanowski D-9 --optional")
    switched = output("rebuild polish.rules")
    expect switched.lines().first_items(2) == [
      "switched: position 6, records 6",
      "missed: optional search for Szymanowski (grave D-9): the grave's surname is Szymański",
    ]

    _ = output("remove D-9")
    expect output("report") == switched
  })
}

test "volunteers who correct and search at once see their own edits, through a switch"
    with scenarios {
  with_daemon(() => {
    write_file("new.rules", "w -> v")
    simulate(only: [], () => {
      _ = tasks.map_index(4, n => {
        if n == 0 {
          expect output("rebuild new.rules").starts_with("switched")
          return
        }

        for version in 0..2 {
          _ = output("put g{n} Nowak {version}")
          expect output("search Nowak").lines().has("g{n}\tNowak\t{version}")
        }
      })
    })

    expect output("search Novak") == "g1\tNowak\t1\ng2\tNowak\t1\ng3\tNowak\t1\n"
  })
}

const polish_changes: List<Text> = [
  "kovalsky gained 2 graves: kowalska, kowalski",
  "kowalska gained 2 graves: kovalsky, kowalski",
  "kowalski gained 2 graves: kovalsky, kowalska",
  "nowak gained 1 grave: nowakówna",
  "nowakówna gained 1 grave: nowak",
]

test "a trial says what a switch would do, and doesn't switch" with scenarios {
  with_sample(() => {
    expect run_command(each("rules --trial", "search --trial Lis"))
      == refusal("no trial is under way")
    tried = output("try polish.rules")
    expect tried.lines().join("\n") == "tried: position 6, records 6\n" + polish_changes.join("\n")
    expect output("report") == tried
    expect found("search Kowalski") == "A-1" and found("search --trial Kowalski") == "A-1 A-2 B-7"
    expect output("rules") == "" and output("rules --trial").bytes == polish_rules
    expect output("status") == "position 6, records 6\na trial is under way\n"
  })
}

test "a trial follows corrections, and a rebuild of the same text takes it live" with scenarios {
  with_sample(() => {
    write_file("few.rules", "w -> v\n")
    for command in ["try polish.rules", "put E-1 Kowalsky ''", "remove A-2"] { _ = output(command) }
    expect found("search --trial Kowalski") == "A-1 B-7 E-1"
    for command in ["try few.rules", "rebuild few.rules", "try polish.rules"] {
      expect run_command(command) == refusal("a trial is under way")
    }

    expect output("rebuild polish.rules").lines() == [
      "switched: position 8, records 6",
      "kovalsky gained 2 graves: kowalski, kowalsky",
      "kowalski gained 2 graves: kovalsky, kowalsky",
      "kowalsky gained 2 graves: kovalsky, kowalski",
      "nowak gained 1 grave: nowakówna",
      "nowakówna gained 1 grave: nowak",
    ]
    expect run_command("search --trial Kowalski") == refusal("no trial is under way")
    expect output("rules").bytes == polish_rules

    main_host().power_loss()
    main_host().start()
    expect output("rules").bytes == polish_rules
  })
}

test "a trial that misses a required search opens, and stays open when it's refused"
    with scenarios {
  with_sample(() => {
    write_file("few.rules", "w -> v\n")
    for command in ["rebuild polish.rules", "save-search Kovalsky A-1"] { _ = output(command) }
    expect output("try few.rules").lines() == [
      "tried: position 6, records 6",
      "missed: required search for Kovalsky (grave A-1): the grave's surname is Kowalski",
      "kovalsky lost 2 graves: kowalska, kowalski",
      "kowalska lost 2 graves: kovalsky, kowalski",
      "kowalski lost 2 graves: kovalsky, kowalska",
      "nowak lost 1 grave: nowakówna",
      "nowakówna lost 1 grave: nowak",
    ]

    refused = run_command("rebuild few.rules")
    expect refused.exit_code == 1 and refused.stdout.starts_with("refused")
    expect found("search Kovalsky") == "A-1 A-2 B-7" and found("search --trial Kovalsky") == "B-7"
    _ = output("forget-search Kovalsky A-1")
    expect output("rebuild few.rules").starts_with("switched: position 6, records 6\n")
  })
}

test "a trial that missed nothing is judged afresh when it goes live" with scenarios {
  with_sample(() => {
    _ = output("save-search Kovalsky A-1")
    expect not output("try polish.rules").contains("missed")
    _ = output("put A-1 Lis ''")
    expect run_command("rebuild polish.rules") == CommandResult {
      exit_code: 1,
      stdout: "refused: the old helper stays\n"
        + "missed: required search for Kovalsky (grave A-1): the grave's surname is Lis\n",
    }

    expect output("rules") == ""
  })
}

test "volunteers who correct and search a trial at once see their own edits" with scenarios {
  with_daemon(() => {
    write_file("new.rules", "w -> v")
    _ = output("try new.rules")
    simulate(only: [], () => {
      _ = tasks.map_index(3, n => {
        for version in 0..2 {
          _ = output("put g{n} Nowak {version}")
          expect output("search --trial Novak").lines().has("g{n}\tNowak\t{version}")
          expect output("search Novak") == ""
        }
      })
    })
  })
}
