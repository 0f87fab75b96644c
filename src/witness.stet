// Tells whether a restart would find the journal that the daemon has written. The log holds its
// files open, and anyone may move, remove or overwrite them meanwhile. Reading them back takes time
// in proportion to their size, so that's only done when someone else has touched them.
import error
import file_details
import system { FileTime }
import xxh
import server/wal

pub const log_name = "journal"

// This differs once a file has been written or replaced. Unlike its time of modification, `changed`
// can't be put back by `cp -p`.
type Stamp { device: Int, inode: Int, size: Int, changed: FileTime }

// Whether the log's two files held all the records and no others, when they had these stamps.
type Finding { stamps: [Stamp?; 2], is_intact: Bool }

// `digest` stands for all the records that are in force, in order.
pub type Witness { folder: Path, digest: u64 = 0, finding: Finding? = none }

pub fn Witness.new(folder: Path) -> Witness { Witness { folder } }

// Call this for each record that's replayed or saved.
pub fn Witness.note_record(edit self, record: [u8]) { @digest = xxh.xxh64(record, @digest) }

// Fails if the files are missing or can't be read.
pub fn Witness.is_intact(edit self) -> Bool {
  stamps = @stamps()
  if @finding is some(finding) and finding.stamps == stamps { return finding.is_intact }

  is_intact = @reads_back()
  @finding = Finding { stamps, is_intact }
  is_intact
}

fn Witness.reads_back(self) -> Bool {
  var digest: u64 = 0
  wal.read(@folder, log_name, record => {
    digest = xxh.xxh64(record, digest)
    true
  }) catch error.Error { cause: :damaged, .. } {
    return false
  }

  digest == @digest
}

// Call this right after the log has tried to append, so that its own write isn't taken for someone
// else's. It adds to one file, and any other change is left for `is_intact` to look into.
pub fn Witness.note_append(edit self) {
  stamps = @stamps() catch _ { return }
  edit finding = @finding else return
  if is_append(finding.stamps, stamps) { finding.stamps = stamps }
}

fn is_append(before: [Stamp?; 2], after: [Stamp?; 2]) -> Bool {
  written = if before[0] == after[0] { 1 } else { 0 }
  (some(was), some(now)) = (before[written], after[written]) else return false
  before[1 - written] == after[1 - written]
    and (was.device, was.inode) == (now.device, now.inode)
    and was.size <= now.size
}

fn Witness.stamps(self) -> [Stamp?; 2] {
  [stamp_of("{@folder}/{log_name}.0"), stamp_of("{@folder}/{log_name}.1")]
}

fn stamp_of(path: Path) -> Stamp? {
  file = try file_details.metadata(path, follow: true)
  Stamp { device: file.device, inode: file.inode, size: file.size, changed: file.changed }
}
