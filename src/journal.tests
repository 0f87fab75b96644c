import system { FakeDisk, FakeLog }
import server/wal
import ./samples { put }

with Fs, Disk, FileInfo, FileControl = FakeDisk.new(), Log = FakeLog.new()

test "what was saved is replayed after a power cut, and what was refused isn't" {
  var (files, _) = open("data")
  with Journal = edit files {
    expect Journal.append(:correct([put("a", "Nowak")])) == :saved
    Fs.free_bytes = 0
    expect Journal.append(:correct([put("b", "Lis".repeat(300))])) == :failed
  }

  wal.ended(files.log)
  Fs.free_bytes = 1 << 30
  Disk.restart(each(0..10))
  (_, replayed) = open("data")
  expect replayed.graves.keys() == ["a"] and replayed.position == 1
}
