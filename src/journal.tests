import io
import sim
import system { FakeDisk, FakeLog }
import tasks
import server/wal
import ./samples { put }

with Fs, Disk, FileInfo, FileControl = FakeDisk.new(), Log = FakeLog.new()

test "what was saved is replayed after a power cut, and what was refused isn't" {
  var (files, _) = open("data")
  with Journal = edit files {
    expect Journal.append(:correct([put("a", "Nowak")])) == :saved
    Fs.free_bytes = 0
    expect Journal.append(:correct([put("b", "Lis".repeat(300))])) == :failed
  }

  wal.ended(files.log)
  Fs.free_bytes = 1 << 30
  Disk.restart(each(0..10))
  (_, replayed) = open("data")
  expect replayed.graves.keys() == ["a"] and replayed.position == 1
}

test "whatever the disk does, a restart has what was saved, and at most one entry that's in doubt" {
  var (files, _) = open("data")
  var saved = List<Text>(), in_doubt = List<Text>()

  // This skips the port, whose calls the simulation would lose as if they went over a network.
  simulate(
    () => for n in 0..4 {
      match files.append(:correct([put("{n}", "Nowak")])) {
        :saved => {
          saved.push("{n}")
          in_doubt.clear()
        }
        :unknown => in_doubt.push("{n}")
        outcome => expect outcome == :failed
      }
    }
  )

  wal.ended(files.log)
  Disk.restart(Sim.below(10))
  (_, replayed) = open("data")
  ids = replayed.graves.keys().map(id => "{id}")
  expect ids == saved or in_doubt.any(id => ids == saved + [id])
}

test "a correction with no edits is saved without touching the disk, even a full one" {
  var (files, _) = open("data")
  with Journal = edit files {
    expect Journal.append(:correct([put("a", "Nowak")])) == :saved
    Fs.free_bytes = 0
    if each(true, false) {
      expect Journal.append(:correct([put("b", "Lis")])) == :failed
    }

    changes = Fs.changes_tried
    expect Journal.append(:correct([])) == :saved and Fs.changes_tried == changes
  }
}

test "a correction with no edits isn't saved until an entry that's in doubt has been taken back" {
  var (files, _) = open("data")
  with Journal = edit files {
    expect Journal.append(:correct([put("a", "Nowak")])) == :saved
    Fs.syncs_before_failure = 0
    expect Journal.append(:correct([put("a", "Lis")])) == :unknown
    expect Journal.append(:correct([])) != :saved
    Fs.syncs_before_failure = none
    expect Journal.append(:correct([])) == :saved
  }

  wal.ended(files.log)
  if each(true, false) { Fs.kill_process() } else { Disk.restart(each(0..10)) }
  (_, replayed) = open("data")
  expect replayed.graves["a"].surname == "Nowak" and replayed.position == 1
}

test "a correction with no edits isn't saved while what was replayed has no safe copy" {
  var (earlier, _) = open("data")
  with Journal = edit earlier {
    expect Journal.append(:correct([put("a", "Nowak")])) == :saved
  }

  wal.ended(earlier.log)
  Disk.restart(0)

  // The log copies itself after a power cut.
  Fs.free_bytes = 0
  var (files, _) = open("data")
  with Journal = edit files { expect Journal.append(:correct([])) == :failed }
}

table Target | names: List<Text> {
  first      | ["journal.0"]
  second     | ["journal.1"]
  both       | ["journal.0", "journal.1"]
}

// What someone else may do to a running daemon's files.
type Meddling =
  | back_up
  | restore(Target)
  | empty(Target)
  | remove(Target)
  | garble(Target, at: u8)
  | move_away
  | move_back

// Writes in place, as cp does.
fn overwrite(path: Path, contents: [u8]) {
  file = io.open_to_write(path)
  file.resize(0)
  file.write_at(0, contents)
}

fn copy_files(target: Target, from: Path, to: Path) {
  for name in target.names { overwrite("{to}/{name}", io.read("{from}/{name}")) }
}

fn Meddling.carry_out(self) {
  _ = tasks.sleep(10ms)  // The disk's clock moves on.
  match self {
    :back_up => {
      io.make_folders("backup")
      copy_files(:both, "data", "backup")
    }
    :restore(target) => copy_files(target, "backup", "data")
    :empty(target) => for name in target.names { overwrite("data/{name}", []) }
    :remove(target) => for name in target.names { io.remove("data/{name}") }
    :garble(target, at) => for name in target.names {
      io.open_to_write("data/{name}").write_at(at, "?")
    }
    :move_away => io.rename("data", "elsewhere")
    :move_back => io.rename("elsewhere", "data")
  }
}

type Step = put | unchanged_put | meddle(Meddling)
type Steps = List<Step> where it.size <= 8

test "whatever is done to the files, a restart after any `saved` has all that was saved" (
  steps: Steps,
  last_is_edit: Bool,
) {
  var (files, _) = open("data")
  var saved = List<Text>(), outcome: Journal.append = :saved, is_harmed = false, is_away = false
  last: Step = if last_is_edit { :put } else { :unchanged_put }
  with Journal = edit files {
    for n, step in [Step.put, :meddle(:back_up), :put][..] + steps + [last] {
      if step is :meddle(meddling) {
        meddling.carry_out() catch io.Error { reason: :missing, .. } {}
        match meddling {
          :back_up => {}
          :move_away | :move_back => is_away = meddling is :move_away
          else => is_harmed = true
        }

        continue
      }

      outcome = Journal.append(:correct(if step is :put { [put("{n}", "Nowak")] } else { [] }))
      if not is_harmed {
        expect outcome == if is_away { :failed } else { :saved }
      }

      if outcome is :saved and step is :put { saved.push("{n}") }
    }
  }

  if outcome is not :saved { return }
  wal.ended(files.log)
  Fs.kill_process()
  (_, replayed) = open("data")
  expect replayed.graves.keys().map(id => "{id}") == saved
}

test "what's done to the files during a write isn't taken for that write" {
  var (files, _) = open("data")
  expect files.append(:correct([put("a", "Nowak")])) == :saved
  Meddling.back_up.carry_out()

  record = bytes.encode(Entry.correct([put("b", "Lis")]))
  files.log.append(record)
  meddling: Meddling = each(:restore(:both), :empty(:first), :remove(:first), :move_away)
  meddling.carry_out()
  files.witness.note_append()
  files.witness.note_record(record)
  expect files.append(:correct([])) == :failed
}

test "the journal isn't read back after the daemon's own writes" {
  var (files, _) = open("data")
  expect files.append(:correct([put("a", "Nowak")])) == :saved
  reads = Disk.read_at.calls.size
  expect files.append(:correct([])) == :saved and Disk.read_at.calls.size == reads
}

type Tries = Int where 0 <= it <= 100
type Pause = Int where 0 <= it <= 3000
type Trouble = refusals(Tries) | pause(ms: Pause) | failed_sync | kill | power_cut
type Troubles = List<Trouble> where it.size <= 5

test "whatever happened on a full disk, any entry is saved five seconds after there's room" (
  troubles: Troubles,
  entry: Entry,
) {
  var (files, _) = open("data")
  expect files.append(:correct([put("a", "Nowak")])) == :saved
  for trouble in troubles {
    Fs.free_bytes = 0
    match trouble {
      :refusals(count) => for _ in 0..count {
        expect files.append(:correct([put("b", "Lis".repeat(300))])) != :saved
      }
      :pause(ms) => _ = tasks.sleep(Duration.from_ms(ms))
      :failed_sync => {
        Fs.free_bytes = 100
        Fs.syncs_before_failure = 0
        expect files.append(:correct([put("b", "Lis")])) != :saved
        Fs.syncs_before_failure = none
      }
      :kill | :power_cut => {
        wal.ended(files.log)
        if trouble is :kill { Fs.kill_process() } else { Disk.restart(0) }
        Fs.free_bytes = 0
        files = open("data").0
      }
    }
  }

  Fs.free_bytes = 1 << 30
  _ = tasks.sleep(5s)
  expect files.append(entry) == :saved
}
