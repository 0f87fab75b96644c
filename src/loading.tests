// The `load` command: what it takes, what it refuses, and which rows count as edits.
import server/scenarios { main_host, run_command, write_file }
import ./machine { correction, found, load, output, refusal, talk, with_daemon, with_sample }
import ./samples { put, sample_graves }

test "a CSV file is loaded, unless any row is wrong" with scenarios {
  with_daemon(() => {
    rows = "id,surname,details\na,Lis,\"two\nlines\"\nb,Lis,\n"
    write_file("bad.csv", "{rows}c, ,\n")
    expect run_command("load bad.csv").exit_code == 1
    write_file("good.csv", rows)
    expect output("load good.csv") == "saved: position 2, records 2\n"
    expect output("search Lis") == "a\tLis\ttwo\u{fffd}lines\nb\tLis\t\n"
  })
}

test "a file with two different rows for one id is refused whole" with scenarios {
  second: Str = each("Wilk,second", "Lis,first ")
  with_sample(() => {
    rows = "E-1,Sowa,\nX-1,Lis,first\nX-1,{second}\nE-1,Sowa,third\n"
    write_file("new.csv", "id,surname,details\n{rows}")
    expect run_command("load new.csv")
      == refusal("two rows for grave X-1 differ, so nothing was loaded")
    expect output("status") == "position 6, records 6\n"
  })
}

test "a file may repeat a row, and a correction may put one id in two ways" with scenarios {
  with_sample(() => {
    expect load("id,surname,details\nX-1,Lis,first\nX-1,Lis,first\n")
      == "saved: position 7, records 7, unchanged 1\n"
    expect talk([correction([put("X-1", "Wilk"), put("X-1", "Sowa")])])
      == [`{"reply":"saved","position":9,"records":7}`]
  })
}

// Rows like these often share an id, or differ only by case, a space or how an accent is encoded.
type Pick = Int where 0 <= it < 3
type Row { id: Pick, surname: Pick, details: Pick }
type Rows = List<Row> where it.size <= 4

fn Row.cells(self) -> List<Text> {
  [
    ["a", "a ", "A"][@id],
    ["Ko\u{144}", "Kon\u{301}", "ko\u{144}"][@surname],
    ["", " ", "x"][@details],
  ]
}

test "a load makes each row a grave just as written, or else loads nothing" (rows: Rows)
    with scenarios {
  with_daemon(() => {
    write_file(
      "new.csv",
      "id,surname,details\n" + rows.map(row => row.cells().join(",")).join("\n"),
    )
    ran = run_command("load new.csv")
    if ran.exit_code == 0 {
      for row in rows {
        expect output("show '{row.cells()[0]}'") == row.cells().join("\t") + "\n"
      }

      return
    }

    expect output("status") == "position 0, records 0\n"
    for at, row in rows {
      if rows[..at].any(earlier => earlier.id == row.id and earlier != row) {
        expect ran == refusal("two rows for grave {row.cells()[0]} differ, so nothing was loaded")
        return
      }
    }

    panic("a file whose rows agree was refused")
  })
}

test "loading a file again makes no edit" with scenarios {
  with_sample(() => {
    expect output("load graves.csv") == "saved: position 6, records 6, unchanged 6\n"
    main_host().kill()
    main_host().start()
    expect output("status") == "position 6, records 6\n"
  })
}

test "a load puts its rows back over later corrections, and a bare header changes nothing"
    with scenarios {
  with_sample(() => {
    for command in ["put D-9 Szymańska ''", "remove B-7"] { _ = output(command) }
    expect load("id,surname,details\n") == "saved: position 8, records 5\n"
    expect load(sample_graves) == "saved: position 10, records 6, unchanged 4\n"
    expect found("search Kovalsky") == "B-7" and found("search Szymańska") == ""
  })
}

fn revised_sample() -> List<u8> {
  concat([sample_graves.replace("Szymański", "Szymańska"), "E-1,Lis,\n"])
}

const revised_found = `{"reply":"found","position":8,"graves":`
  + `[{"id":"D-9","surname":"Szymańska","details":"Ignacy, 1833-1897"}]}`

test "only the rows that are new or changed are edits" with scenarios {
  with_sample(() => {
    expect load(revised_sample()) == "saved: position 8, records 7, unchanged 5\n"
    expect talk([`{"op":"search","name":"Szymańska"}`]) == [revised_found]
  })
}

test "a trial keeps in step through unchanged rows, and goes live" with scenarios {
  with_sample(() => {
    expect run_command("try polish.rules").exit_code == 0
    _ = load(revised_sample())
    expect load(revised_sample()) == "saved: position 8, records 7, unchanged 7\n"
    expect talk([`{"op":"search","name":"Szymanski","trial":true}`]) == [revised_found]
    expect run_command("rebuild polish.rules").stdout
      .starts_with("switched: position 8, records 7\n")
  })
}
