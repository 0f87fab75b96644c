import sim
import system { FakeDisk, FakeLog }
import server/wal
import ./samples { put }

with Fs, Disk, FileInfo, FileControl = FakeDisk.new(), Log = FakeLog.new()

test "what was saved is replayed after a power cut, and what was refused isn't" {
  var (files, _) = open("data")
  with Journal = edit files {
    expect Journal.append(:correct([put("a", "Nowak")])) == :saved
    Fs.free_bytes = 0
    expect Journal.append(:correct([put("b", "Lis".repeat(300))])) == :failed
  }

  wal.ended(files.log)
  Fs.free_bytes = 1 << 30
  Disk.restart(each(0..10))
  (_, replayed) = open("data")
  expect replayed.graves.keys() == ["a"] and replayed.position == 1
}

test "whatever the disk does, a restart has what was saved, and at most one entry that's in doubt" {
  var (files, _) = open("data")
  var saved = List<Text>(), in_doubt = List<Text>()
  with Journal = edit files {
    simulate(
      () => for n in 0..4 {
        match Journal.append(:correct([put("{n}", "Nowak")])) {
          :saved => {
            saved.push("{n}")
            in_doubt.clear()
          }
          :unknown => in_doubt.push("{n}")
          :failed => {}
        }
      }
    )
  }

  wal.ended(files.log)
  Disk.restart(Sim.below(10))
  (_, replayed) = open("data")
  ids = replayed.graves.keys().map(id => "{id}")
  expect ids == saved or in_doubt.any(id => ids == saved + [id])
}
