import ./bench { Bench, Failure, FakeJournal }
import ./graves { Mark, Miss, SavedSearch }
import ./protocol { Refused, Switched, problem }
import ./samples { put }

with Journal = FakeJournal {}

fn expect_old_helper_stays(edit bench: Bench) {
  search = bench.search("Novak")
  bench.settle()
  expect bench.found(search) == "" and bench.children.keys() == [1]
  expect not Journal.entries.any(entry => entry is :adopt_rules(_))
}

test "the old helper answers during a rebuild, and the new one has the edits made meanwhile" {
  var bench = Bench.with_nowak()
  rebuild = bench.rebuild("w -> v")
  _ = bench.correct([put("b", "Novak"), put("c", "Nowak"), :remove("a")])
  during = bench.search("Nowak")
  bench.drain(1)
  expect bench.found(during) == "c" and bench.responses[rebuild] is none

  bench.settle()
  expect bench.responses[rebuild] is some(:switched(switched))
    and switched.mark == Mark { position: 4, records: 2 }
  after = bench.search("Nowak")
  bench.settle()
  expect bench.found(after) == "b c" and bench.children.keys() == [2]
}

test "a search that the old helper still owes is answered by the new one" {
  var bench = Bench.with_nowak()
  search = bench.search("Novak")
  _ = bench.rebuild("w -> v")
  bench.drain(2)
  expect bench.found(search) == "a"
  bench.settle()
}

test "a helper that's restarted after a switch has the new rules" {
  var bench = Bench.with_nowak()
  _ = bench.rebuild("w -> v")
  bench.settle()
  bench.crash(2)
  search = bench.search("Novak")
  bench.wait(1s)
  bench.settle()
  expect bench.found(search) == "a"
}

test "a correction after the first audit can still cost a required search its grave" {
  var bench = Bench.with_nowak()
  _ = bench.save_search("Novak", "a", required: true)
  rebuild = bench.rebuild("w -> v")
  _ = bench.correct([put("a", "Lis")])
  bench.settle()
  missed = Miss {
    search: SavedSearch { name: "Novak", grave: "a" },
    required: true,
    surname: "Lis",
  }

  expect bench.responses[rebuild] == :refused(Refused { missed: [missed] })
  expect_old_helper_stays(edit bench)
}

test "a new helper that dies, hangs, loses records or loses an edit doesn't take over" {
  var bench = Bench.with_nowak()
  rebuild = bench.rebuild("w -> v")
  _ = bench.correct([put("a", "NOWAK")])
  bench.drain(1)
  match each(0..4) {
    0 => bench.crash(2)
    1 => bench.wait(1m)
    2 => bench.children[2].input[1] = :load([])
    else => bench.children[2].input[3] = :apply([])
  }

  bench.settle()
  expect bench.error(rebuild) == :unavailable
  expect_old_helper_stays(edit bench)
}

test "the old helper stays if the new rules can't be journaled" {
  var bench = Bench.with_nowak()
  rebuild = bench.rebuild("w -> v")
  Journal.outcome = :failed
  bench.settle()
  expect bench.responses[rebuild] == problem(:unavailable, "the journal can't be written")
  expect_old_helper_stays(edit bench)
}

test "there's one rebuild at a time, and it can be canceled" {
  var bench = Bench.with_nowak()
  first = bench.rebuild("w -> v")
  second = bench.rebuild("")
  expect bench.responses[second] == problem(:busy, "a rebuild is under way")
  cancel = bench.ask(:cancel)
  expect bench.responses[cancel] == :canceled
  expect bench.error(first) == :canceled
  expect_old_helper_stays(edit bench)
}

test "rules with a mistake start no helper" {
  var bench = Bench.with_nowak()
  rebuild = bench.rebuild("w -> v\nw")
  expect bench.responses[rebuild]
    == problem(:invalid, "line 2 of the rules: expected PATTERN -> REPLACEMENT")
  expect_old_helper_stays(edit bench)
}

test "a steady stream of corrections doesn't put the switch off for ever" {
  var bench = Bench.with_nowak()
  rebuild = bench.rebuild("w -> v")
  corrections = List.filled_by(10, n => {
    _ = bench.step(2)
    bench.correct([put("b{n}", "Nowak")])
  })

  bench.drain(1)
  expect bench.responses[rebuild] is some(:switched(_))
  expect corrections.all(each => bench.responses[each] is some(:saved(_)))
  search = bench.search("Novak")
  bench.settle()
  expect bench.found(search) == "a b0 b1 b2 b3 b4 b5 b6 b7 b8 b9"
}

test "a new helper that stalls in its last audit holds corrections for a second, and no search" {
  var bench = Bench.with_nowak()
  rebuild = bench.rebuild("w -> v")
  _ = bench.correct([put("b", "Nowak")])
  for _ in 0..3 { expect bench.step(2) }  // It gets as far as its first audit.

  held = bench.correct([put("c", "Nowak")])
  search = bench.search("Nowak")
  bench.drain(1)
  expect bench.responses[held] is none and bench.found(search) == "a b"
  expect bench.coordinator.deadline() == Clock.monotonic() + 1s

  bench.wait(1s)
  expect bench.responses[held] == :saved(Saved { position: 3, records: 3 })
  bench.settle()
  expect bench.responses[rebuild] is some(:switched(switched)) and switched.mark.position == 3
}

// Helper 2 owes its last audit, and writes are waiting for it.
fn holding(rules: Str) -> Bench {
  var bench = Bench.with_nowak()
  _ = bench.save_search("Nowack", "a", required: true)
  _ = bench.rebuild(rules)
  _ = bench.correct([put("b", "Nowak")])
  for _ in 0..4 { expect bench.step(2) }
  bench
}

type HoldEnd = switch | refusal | journal_fault | cancel | crash | wrong_reply | time_up

test "a held put is made before a later one, however the hold ends" {
  end = each(HoldEnd.all)
  var bench = holding(if end is :refusal { "" } else { "ck -> k" })
  earlier = bench.correct([put("c", "Lis")])
  expect bench.responses[earlier] is none

  if each(true, false) { bench.begin_round() }
  match end {
    :switch | :refusal => expect bench.step(2)
    :journal_fault => {
      Journal.append.answer_next(:failed)
      expect bench.step(2)
    }
    :cancel => _ = bench.ask(:cancel)
    :crash => bench.crash(2)
    :wrong_reply => {
      bench.children[2].input[0] = :apply([:remove("b")])
      expect bench.step(2)
    }
    :time_up => bench.wait(1s)
  }

  later = bench.correct([put("c", "Sowa")])
  bench.end_round()
  expect bench.responses[earlier] == :saved(Saved { position: 3, records: 3 })
  expect bench.responses[later] == :saved(Saved { position: 4, records: 3 })

  search = bench.search("Sowa")
  bench.settle()
  expect bench.found(search) == "c"
  expect bench.children.keys() == [if end is :switch | :time_up { 2 } else { 1 }]
}

test "a held put is compared with its grave as the writes ahead of it leave it" {
  var bench = holding("ck -> k")
  held = ["Nowak", "Lis", "Lis", "Nowak"].map(surname => bench.correct([put("b", surname)]))
  expect held.all(request => bench.responses[request] is none)
  bench.settle()
  for at, (position, unchanged) in [(2, 1), (3, 0), (3, 1), (4, 0)] {
    expect bench.responses[held[at]] == :saved(Saved { position, records: 2, unchanged })
  }
}

test "a new helper that doesn't answer its audit in full neither takes over nor holds up writes" {
  var bench = holding("ck -> k")
  held = bench.correct([put("c", "Lis")])
  expect bench.step(2, instead: each(:done, :found([]), :audited(Map()), :compared([])))
  expect bench.responses[held] == :saved(Saved { position: 3, records: 3 })
  report = bench.ask(:report)
  expect bench.responses[report] == problem(
    :unavailable,
    "the new helper sent an answer that doesn't fit its order, so the old one stays",
  )
  expect_old_helper_stays(edit bench)
}

test "the report is of the moment of the switch, and nobody waits for it" {
  var bench = Bench.with_nowak()
  rebuild = bench.rebuild("w -> v")
  bench.drain(2)
  _ = bench.correct([put("b", "Novak")])
  search = bench.search("Novak")
  bench.drain(2)
  expect bench.found(search) == "a b" and bench.responses[rebuild] is none

  cancel = bench.ask(:cancel)
  expect bench.responses[cancel] == problem(:busy, "the new helper has already taken over")
  bench.drain(1)
  expect bench.responses[rebuild] is some(:switched(switched)) and switched.changes == []
}

// Helper 2 has taken over under "w -> v", and helper 1 owes the report.
fn reporting() -> (Bench, Int) {
  var bench = Bench.with_nowak()
  _ = bench.correct([put("b", "Novak")])
  bench.settle()
  rebuild = bench.rebuild("w -> v")
  bench.drain(2)
  (bench, rebuild)
}

// Another helper has been started by the time that this returns, if one is going to be.
fn fail_and_wait(edit bench: Bench, id: Int, failure: Failure) {
  bench.fail_helper(id, failure, wrong_answer: :found([]))
  bench.wait(1s)
}

test "a report is made again from the old rules, with the graves and searches of that time" {
  var (bench, rebuild) = reporting()
  _ = bench.correct([put("c", "Sowa")])
  _ = bench.save_search("Sova", "c", required: true)
  bench.drain(2)
  fail_and_wait(edit bench, 1, each(Failure.all))
  if each(true, false) { fail_and_wait(edit bench, 3, each(Failure.all)) }

  // The rebuild is still under way, and holds nobody up.
  saved = bench.correct([:remove("b")])
  search = bench.search("Novak")
  bench.drain(2)
  expect bench.responses[saved] is some(:saved(_)) and bench.found(search) == "a"
  for request in [bench.rebuild(""), bench.ask(:report), bench.ask(:cancel)] {
    expect bench.error(request) == :busy
  }

  bench.settle()
  expect bench.responses[rebuild] is some(:switched(switched))
    and switched.mark.position == 2
    and switched.changes_position == 3
    and switched.changes is some(changes)
    and changes.map(change => change.name) == ["novak", "nowak", "sova"]
  expect bench.children.keys() == [2]
}

test "a switch stands without its report once three helpers have failed at it" {
  var (bench, rebuild) = reporting()
  for id in [1, 3, 4] {
    expect bench.responses[rebuild] is none
    fail_and_wait(edit bench, id, each(Failure.all))
  }

  expect bench.responses[rebuild]
    == :switched(Switched { mark: Mark { position: 2, records: 2 }, missed: [] })
  expect bench.children.keys() == [2]
}

test "a serving helper's deaths don't count against the report" {
  var (bench, rebuild) = reporting()
  for id in [2, 3, 4, 1, 6] { fail_and_wait(edit bench, id, :crash) }
  bench.settle()
  expect bench.responses[rebuild] is some(:switched(switched)) and switched.changes?.size == 2
  expect bench.children.keys() == [5]
}

test "an old helper that answers with an audit in place of its report can't switch back" {
  var bench = Bench.with_nowak()
  rebuild = bench.rebuild("w -> v")
  bench.drain(2)
  expect bench.step(1, instead: each(:done, :found([]), :audited(Map())))
  search = bench.search("Novak")
  bench.wait(1s)
  bench.settle()
  expect bench.responses[rebuild] is some(:switched(switched)) and switched.changes == []
  expect bench.found(search) == "a" and bench.children.keys() == [2]
}
