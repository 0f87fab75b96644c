// The journal, which has every change that was ever accepted. It's never compacted.
import bytes
import server/wal
import ./register { Entry, Register }

// After `:unknown` the entry isn't in force, but a restart before the next append may replay it.
pub type Appended = saved | failed | unknown

pub port Journal {
  append(entry: Entry) keeps -> Appended
}

pub type JournalFiles { log: wal.BlockingLog }

// Replays the journal in `folder`, and locks it against other daemons.
pub fn open(folder: Path) -> (JournalFiles, Register) {
  var register = Register.new()
  log = wal.open_blocking(folder, "journal", record => {
    register.apply(bytes.try_decode<Entry>(record) else return false)
    true
  })

  (JournalFiles { log }, register)
}

pub JournalFiles is Journal {
  fn append(edit self, entry: Entry) -> Appended {
    // An entry counts as saved only once the log has synced it, in a form that reads back the same.
    // But one with no edits isn't written, if the log is sure of what a restart would replay.
    claim if entry is :correct([]) and wal.BlockingLog.repair returned true {
      result is :saved and wal.BlockingLog.append never called
    } else {
      (result is :saved) == (wal.BlockingLog.append returned _)
    }

    claim before wal.BlockingLog.append(_, record) { bytes.spells(record, entry) }

    // It counts as failed only if the log is sure that a restart won't replay it.
    claim (result is :failed) == any wal.BlockingLog.append failed e { e.had_no_effect() }

    // If this doesn't mend an earlier fault, the append fails and says why.
    is_sure = @log.repair()

    // Even a correction with no edits tells its client that the graves will last as they are.
    // That's untrue while a restart may replay an entry that isn't in force, or lose one that is.
    if is_sure and entry is :correct([]) { return :saved }

    @log.append(bytes.encode(entry)) catch e {
      Log.line("can't write the journal: {e}")
      return if e.had_no_effect() { :failed } else { :unknown }
    }

    :saved
  }
}
