// What's saved and what's refused on a full or failing disk, and through kills and power cuts.
import tasks
import server/scenarios { main_host, run_command, wait, write_file }
import ./machine {
  find_nowak, found, nowak_found, output, put_nowak, refusal, talk, with_daemon, with_sample,
}

test "a load that's refused says how far it got" with scenarios {
  with_daemon(() => {
    write_file("big.csv", "id,surname,details\na,Lis,{"x".repeat(70_000)}\nb,Lis,\n")
    main_host().set_disk_fault(:full)
    expect run_command("load big.csv").stderr
      == "reindex: after loading 0 rows: the journal can't be written\n"
  })
}

test "a load counts unchanged rows in all its pieces, and among those that it loaded"
    with scenarios {
  with_daemon(() => {
    long = "x".repeat(70_000)
    rows = "id,surname,details\na,Lis,{long}\nb,Lis,{long}\nc,Lis,\n"
    write_file("big.csv", rows)
    _ = output("load big.csv")
    write_file("big.csv", rows + "d,Lis,{long}\n")
    main_host().set_disk_fault(:full)
    expect run_command("load big.csv")
      == refusal("after loading 3 rows: the journal can't be written")

    main_host().set_disk_fault(:ok)
    expect output("load big.csv") == "saved: position 4, records 4, unchanged 3\n"
    expect output("load big.csv") == "saved: position 4, records 4, unchanged 4\n"
  })
}

test "after a start on a full disk, writes are saved once there's room" with scenarios {
  refusals = each(0, 32, 100)
  write: Str = each("put E-2 Lis ''", "save-search Nowak C-3", "rebuild polish.rules")
  with_sample(() => {
    main_host().power_loss()  // As after a kill during a sync, the log has to copy itself.
    main_host().set_disk_fault(:full)
    main_host().start()
    for _ in 0..refusals {
      expect run_command("put E-2 Lis ''") == refusal("the journal can't be written")
    }

    expect found("search Nowak") == "C-3"
    main_host().set_disk_fault(:ok)
    wait(5s)
    for command in [write, "put E-2 Lis ''"] { _ = output(command) }

    main_host().power_loss()
    main_host().start()
    expect found("show E-2") == "E-2"
  })
}

test "a put that undoes one that's in doubt is refused until it can last" with scenarios {
  with_daemon(() => {
    _ = output("put a Nowak ''")
    main_host().set_disk_fault(:error_after(0))
    expect run_command("put a Lis ''") == refusal("the journal may or may not have been written")
    expect run_command("put a Nowak ''").exit_code == 1
    main_host().set_disk_fault(:ok)
    expect output("put a Nowak ''") == "saved: position 1, records 1, unchanged 1\n"

    if each(true, false) { main_host().kill() } else { main_host().power_loss() }
    main_host().start()
    expect output("show a") == "a\tNowak\t\n"
  })
}

test "an acknowledged correction outlasts a power cut" with scenarios {
  with_daemon(() => {
    expect talk([put_nowak]).size == 1
    main_host().power_loss()
    main_host().start()
    expect talk([find_nowak]) == [nowak_found]
  })
}

// The first put may be in the journal although it failed, or in force although it isn't synced.
test "whatever became of a put, one that repeats or undoes it lasts if it's acknowledged"
    with scenarios {
  surname: Str = each("Lis", "Nowak")
  with_daemon(() => {
    _ = output("put a Nowak ''")
    second = simulate(() => {
      _ = run_command("put a Lis ''")
      wait(1m)  // The daemon is started again if it was killed.
      run_command("put a {surname} ''")
    })

    main_host().power_loss()
    main_host().start()
    if second.exit_code == 0 { expect output("show a") == "a\t{surname}\t\n" }
  })
}

const gave_up = `{"reply":"error","code":"unavailable","message":"the search helper keeps failing"}`

test "whatever fails, a correction that was acknowledged is found" with scenarios {
  with_daemon(() => {
    responses = simulate(() => talk([put_nowak, find_nowak]))
    if responses.first() == `{"reply":"saved","position":1,"records":1}` {
      // If three helpers in a row are killed, the search is refused. It's never out of date.
      if responses.get(1) is some(answer) { expect answer == nowak_found or answer == gave_up }
      expect talk([find_nowak]) == [nowak_found]
    }
  })
}

test "whatever fails in a rebuild, nothing acknowledged is lost" with scenarios {
  with_daemon(() => {
    _ = output("put a Nowak ''")
    write_file("new.rules", "w -> v")
    (rebuild, put) = simulate(() => {
      tasks.all(() => run_command("rebuild new.rules"), () => run_command("put b Nowak ''"))
    })

    graves = output("search Nowak")
    expect graves.starts_with("a\t")
    if put.exit_code == 0 { expect graves == "a\tNowak\t\nb\tNowak\t\n" }
    if rebuild.exit_code == 0 { expect output("search Novak") == graves }
    if rebuild.stderr.contains("the old one stays") { expect output("search Novak") == "" }
  })
}

test "whatever fails in a trial, the rules in force stay, and nothing acknowledged is lost"
    with scenarios {
  with_daemon(() => {
    write_file("new.rules", "w -> v")
    (_, put) = simulate(() => {
      tasks.all(() => run_command("try new.rules"), () => run_command("put a Nowak ''"))
    })

    expect output("rules") == "" and output("search Novak") == ""
    if put.exit_code == 0 { expect found("search Nowak") == "a" }
  })
}
