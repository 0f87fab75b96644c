import ./bench { Bench, FakeJournal }
import ./graves { Mark }
import ./samples { put }

with Journal = FakeJournal {}

test "a search sees a correction that the helper hadn't reached when it was acknowledged" {
  var bench = Bench.new()
  saved = bench.correct([put("a", "Nowak")])
  expect bench.responses[saved] == :saved(Mark { position: 1, records: 1 })
  search = bench.search("nowak")
  bench.settle()
  expect bench.found(search) == "a"
}

test "a correction that the journal didn't confirm is neither acknowledged nor found" {
  var bench = Bench.new()
  Journal.outcome = each(:failed, :unknown)
  refused = bench.correct([put("a", "Nowak")])
  search = bench.search("Nowak")
  bench.settle()
  code: protocol.Code = if Journal.outcome is :failed { :unavailable } else { :outcome_unknown }
  expect bench.responses[refused] is some(:error(problem)) and problem.code == code
  expect bench.found(search) == ""
}

test "a batch that removes a missing grave is refused whole" {
  var bench = Bench.new()
  refused = bench.correct([put("a", "Nowak"), :remove("b")])
  expect bench.responses[refused] == problem(:not_found, "there's no grave b")
  expect Journal.entries == []
}

test "a helper that dies or hangs is replaced, and the new one answers what it owed" {
  var bench = Bench.new()
  _ = bench.correct([put("a", "Nowak")])
  search = bench.search("Nowak")
  if each(true, false) { bench.crash(1) } else { bench.wait(1m) }
  _ = bench.correct([put("b", "Nowak")])
  later = bench.search("Nowak")
  bench.wait(1s)
  bench.settle()
  expect bench.children.keys() == [2]
  expect bench.found(search) == "a" and bench.found(later) == "a b"
}

test "a helper that skips an edit is replaced before it can answer" {
  var bench = Bench.new()
  bench.settle()
  _ = bench.correct([put("a", "Nowak")])
  search = bench.search("Nowak")
  _ = bench.children[1].input.pop_front()
  bench.settle()
  expect bench.responses[search] is none
  bench.wait(1s)
  bench.settle()
  expect bench.found(search) == "a"
}

test "a search gets an error once three helpers have died on it" {
  var bench = Bench.new()
  search = bench.search("Nowak")
  for id in 1..=3 {
    expect bench.responses[search] is none
    bench.crash(id)
    bench.wait(1s)
  }

  expect bench.responses[search] == problem(:unavailable, "the search helper keeps failing")
}

test "a search that gets another kind of answer goes to a new helper" {
  var bench = Bench.new()
  _ = bench.correct([put("a", "Nowak")])
  bench.settle()
  search = bench.search("Nowak")
  expect bench.step(1, instead: each(:done, :audited(Map()), :compared([])))
  bench.wait(1s)
  bench.settle()
  expect bench.found(search) == "a" and bench.children.keys() == [2]
}

test "a helper that has been killed is ignored" {
  var bench = Bench.new()
  bench.settle()
  search = bench.search("Nowak")
  bench.begin_round()
  bench.crash(1)
  _ = bench.correct([put("a", "Nowak")])
  expect bench.step(1)
  bench.crash(1)
  bench.end_round()
  expect bench.responses[search] is none
  bench.wait(1s)
  bench.settle()
  expect bench.found(search) == "" and bench.children.keys() == [2]
}
