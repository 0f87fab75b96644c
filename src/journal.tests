import sim
import system { FakeDisk, FakeLog }
import server/wal
import ./samples { put }

with Fs, Disk, FileInfo, FileControl = FakeDisk.new(), Log = FakeLog.new()

test "what was saved is replayed after a power cut, and what was refused isn't" {
  var (files, _) = open("data")
  with Journal = edit files {
    expect Journal.append(:correct([put("a", "Nowak")])) == :saved
    Fs.free_bytes = 0
    expect Journal.append(:correct([put("b", "Lis".repeat(300))])) == :failed
  }

  wal.ended(files.log)
  Fs.free_bytes = 1 << 30
  Disk.restart(each(0..10))
  (_, replayed) = open("data")
  expect replayed.graves.keys() == ["a"] and replayed.position == 1
}

test "whatever the disk does, a restart has what was saved, and at most one entry that's in doubt" {
  var (files, _) = open("data")
  var saved = List<Text>(), in_doubt = List<Text>()
  with Journal = edit files {
    simulate(
      () => for n in 0..4 {
        match Journal.append(:correct([put("{n}", "Nowak")])) {
          :saved => {
            saved.push("{n}")
            in_doubt.clear()
          }
          :unknown => in_doubt.push("{n}")
          :failed => {}
        }
      }
    )
  }

  wal.ended(files.log)
  Disk.restart(Sim.below(10))
  (_, replayed) = open("data")
  ids = replayed.graves.keys().map(id => "{id}")
  expect ids == saved or in_doubt.any(id => ids == saved + [id])
}

test "a correction with no edits is saved without touching the disk, even a full one" {
  var (files, _) = open("data")
  with Journal = edit files {
    expect Journal.append(:correct([put("a", "Nowak")])) == :saved
    Fs.free_bytes = 0
    if each(true, false) {
      expect Journal.append(:correct([put("b", "Lis")])) == :failed
    }

    changes = Fs.changes_tried
    expect Journal.append(:correct([])) == :saved and Fs.changes_tried == changes
  }
}

test "a correction with no edits isn't saved until an entry that's in doubt has been taken back" {
  var (files, _) = open("data")
  with Journal = edit files {
    expect Journal.append(:correct([put("a", "Nowak")])) == :saved
    Fs.syncs_before_failure = 0
    expect Journal.append(:correct([put("a", "Lis")])) == :unknown
    expect Journal.append(:correct([])) != :saved
    Fs.syncs_before_failure = none
    expect Journal.append(:correct([])) == :saved
  }

  wal.ended(files.log)
  if each(true, false) { Fs.kill_process() } else { Disk.restart(each(0..10)) }
  (_, replayed) = open("data")
  expect replayed.graves["a"].surname == "Nowak" and replayed.position == 1
}

test "a correction with no edits isn't saved while what was replayed has no safe copy" {
  var (earlier, _) = open("data")
  with Journal = edit earlier {
    expect Journal.append(:correct([put("a", "Nowak")])) == :saved
  }

  wal.ended(earlier.log)
  Disk.restart(0)

  // The log copies itself after a power cut.
  Fs.free_bytes = 0
  var (files, _) = open("data")
  with Journal = edit files { expect Journal.append(:correct([])) == :failed }
}
