// The journal, which has every change that was ever accepted. It's never compacted.
import bytes
import error
import server/wal
import ./register { Entry, Register }
import ./witness { Witness, log_name }

// After a crash the log has to copy itself. If that fails, as on a full disk, it skips up to this
// many calls of `repair` before it tries again, however much time passes.
const max_skipped_repairs = 32

// A copy holds up searches even if it fails, so the log is hurried into one only this often.
const copy_interval = 1s

pub port Journal {
  // A correction with no edits isn't written, and only has the journal's files checked. It's
  // `:saved` if a restart would bring back just what's in force.
  //
  // After `:unknown` the entry isn't in force, but a restart before the next append may replay it.
  append(entry: Entry) keeps within forever -> saved | failed | unknown
}

// `copy_due_at` is none once the log needs no copy.
pub type JournalFiles { log: wal.BlockingLog, witness: Witness, copy_due_at: MonotonicTime? }

// Replays the journal in `folder`, and locks it against other daemons.
pub fn open(folder: Path) -> (JournalFiles, Register) {
  var register = Register.new(), witness = Witness.new(folder)
  log = wal.open_blocking(folder, log_name, record => {
    register.apply(bytes.try_decode<Entry>(record) else return false)
    witness.note_record(record)
    true
  })

  copy_due_at = if log.is_ok() { none } else { some(Clock.monotonic()) }
  (JournalFiles { log, witness, copy_due_at }, register)
}

pub JournalFiles is Journal {
  fn append(edit self, entry: Entry) -> Journal.append {
    // Nothing counts as saved unless the log is sure of what it holds, and its files are intact.
    claim if result is :saved {
      last wal.BlockingLog.repair returned true and Witness.is_intact returned true
    }

    // An entry counts as saved only once the log has synced it, in a form that reads back the same.
    // But one with no edits isn't written.
    claim if entry is :correct([]) {
      (result is :saved) == (Witness.is_intact returned true)
        and wal.BlockingLog.append never called
    } else {
      (result is :saved) == (wal.BlockingLog.append returned _)
    }

    claim before wal.BlockingLog.append(_, record) { bytes.spells(record, entry) }

    // Unless it was refused unwritten, it counts as failed only if the log is sure that a restart
    // won't replay it.
    claim if last wal.BlockingLog.repair returned true and Witness.is_intact returned true {
      (result is :failed) == any wal.BlockingLog.append failed e { e.had_no_effect() }
    } else {
      result is :failed and wal.BlockingLog.append never called
    }

    // Even a correction with no edits tells its client that the graves will last as they are.
    @check_restart() catch e {
      Log.line("can't write the journal: {e}")
      return :failed
    }

    if entry is :correct([]) { return :saved }

    record = bytes.encode(entry)
    @log.append(record) catch e {
      @witness.note_append()
      Log.line("can't write the journal: {e}")
      return if e.had_no_effect() { :failed } else { :unknown }
    }

    @witness.note_append()
    @witness.note_record(record)
    :saved
  }
}

// Fails if a restart might replay an entry that isn't in force, or lose one that is.
fn JournalFiles.check_restart(edit self) {
  @copy_if_due()
  if not @log.repair() {
    fail error.other("it can't yet recover from a crash or a failed write")
  }

  if not @witness.is_intact() { fail error.other("its files no longer hold what was saved") }
}

fn JournalFiles.copy_if_due(edit self) {
  due_at = @copy_due_at else return
  if Clock.monotonic() < due_at { return }
  for _ in 0..=max_skipped_repairs { _ = @log.repair() }
  @copy_due_at = if @log.is_ok() { none } else { Clock.monotonic() + copy_interval }
}
