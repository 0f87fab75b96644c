import ./bench { Bench, FakeJournal }
import ./samples { put }

with Journal = FakeJournal {}

test "a search sees a correction that the helper hadn't reached when it was acknowledged" {
  var bench = Bench.new()
  saved = bench.correct([put("a", "Nowak")])
  expect bench.responses[saved] == :saved(Saved { position: 1, records: 1 })
  search = bench.search("nowak")
  bench.settle()
  expect bench.found(search) == "a"
}

test "a correction that the journal didn't confirm is neither acknowledged nor found" {
  var bench = Bench.new()
  Journal.outcome = each(:failed, :unknown)
  refused = bench.correct([put("a", "Nowak")])
  search = bench.search("Nowak")
  bench.settle()
  code: protocol.Code = if Journal.outcome is :failed { :unavailable } else { :outcome_unknown }
  expect bench.error(refused) == code
  expect bench.found(search) == ""
}

test "neither the journal nor a helper is given an unchanged put" {
  var bench = Bench.with_nowak()
  _ = bench.correct([put("a", "Nowak")])
  saved = bench.correct([put("a", "Nowak"), put("b", "Lis"), put("b", "Lis")])
  expect bench.responses[saved] == :saved(Saved { position: 2, records: 2, unchanged: 2 })
  expect Journal.entries[1..] == [:correct([]), :correct([put("b", "Lis")])]
  expect bench.children[1].input.map(order => order) == [:apply([put("b", "Lis")])]
}

test "a batch that removes a missing grave is refused whole" {
  var bench = Bench.new()
  refused = bench.correct([put("a", "Nowak"), :remove("b")])
  expect bench.responses[refused] == problem(:not_found, "there's no grave b")
  expect Journal.entries == []
}

test "a helper that dies or hangs is replaced, and the new one answers what it owed" {
  var bench = Bench.new()
  _ = bench.correct([put("a", "Nowak")])
  search = bench.search("Nowak")
  if each(true, false) { bench.crash(1) } else { bench.wait(1m) }
  _ = bench.correct([put("b", "Nowak")])
  later = bench.search("Nowak")
  bench.wait(1s)
  bench.settle()
  expect bench.children.keys() == [2]
  expect bench.found(search) == "a" and bench.found(later) == "a b"
}

test "a helper that skips an edit is replaced before it can answer" {
  var bench = Bench.new()
  bench.settle()
  _ = bench.correct([put("a", "Nowak")])
  search = bench.search("Nowak")
  _ = bench.children[1].input.pop_front()
  bench.settle()
  expect bench.responses[search] is none
  bench.wait(1s)
  bench.settle()
  expect bench.found(search) == "a"
}

test "a search gets an error once three helpers have died on it" {
  var bench = Bench.new()
  search = bench.search("Nowak")
  for id in 1..=3 {
    expect bench.responses[search] is none
    bench.crash(id)
    bench.wait(1s)
  }

  expect bench.responses[search] == problem(:unavailable, "the search helper keeps failing")
}

test "a search that gets another kind of answer goes to a new helper" {
  var bench = Bench.with_nowak()
  search = bench.search("Nowak")
  expect bench.step(1, instead: each(:done, :audited(Map()), :compared([])))
  bench.wait(1s)
  bench.settle()
  expect bench.found(search) == "a" and bench.children.keys() == [2]
}

test "a helper that has been killed is ignored" {
  var bench = Bench.new()
  bench.settle()
  search = bench.search("Nowak")
  bench.begin_round()
  bench.crash(1)
  _ = bench.correct([put("a", "Nowak")])
  expect bench.step(1)
  bench.crash(1)
  bench.end_round()
  expect bench.responses[search] is none
  bench.wait(1s)
  bench.settle()
  expect bench.found(search) == "" and bench.children.keys() == [2]
}

type Crowd = Int where 1 <= it <= 300
type Event = searches(Crowd) | answers(Crowd) | correction | crash | switch
type Events = List<Event> where it.size <= 6

// A search is turned away if and only if 448 are waiting. Returns it unless it was.
fn join_queue(edit bench: Bench, waiting: Int) -> Int? {
  search = bench.search("Nowak")
  if waiting < 448 {
    expect bench.responses[search] is none
    return search
  }

  expect bench.error(search) == :busy
  none
}

test "448 searches may wait, and keep their turns, whatever becomes of the helper" (
  events: Events,
) {
  var bench = Bench.new(), serving = 1, position = 0
  var waiting = List<(Int, Int)>()  // Each search, and the position when it began.
  for event in [Event.searches(300), :searches(147)][..] + events + [:searches(2), :answers(300)] {
    match event {
      :searches(count) => for _ in 0..count {
        if join_queue(edit bench, waiting.size) is some(search) { waiting.push((search, position)) }
      }
      :answers(count) => for _ in 0..count { _ = bench.step(serving) }
      :correction => {
        position += 1
        saved = bench.correct([put("a", "Nowak {position}")])
        expect bench.responses[saved] == :saved(Saved { position, records: 1 })
      }
      :crash => {
        bench.crash(serving)
        bench.wait(1s)
        serving = bench.children.keys().max() else panic("it's been replaced")
      }
      :switch => {
        _ = bench.rebuild("")
        new = bench.children.keys().max() else panic("it's been started")
        while bench.coordinator.serving.id != HelperId(new) { expect bench.step(new) }
        bench.drain(serving)
        serving = new
      }
    }

    expect waiting.map(((search, _)) => bench.responses[search] is none).is_sorted()
    for (search, began_at) in waiting {
      match bench.responses[search] else break {
        :found(found) => expect found.position >= began_at
        response => expect response == problem(:unavailable, "the search helper keeps failing")
      }
    }

    waiting.retain(((search, _)) => bench.responses[search] is none)
  }

  bench.settle()
  expect waiting.all(((search, _)) => bench.responses[search] is some(:found(_)))
}
