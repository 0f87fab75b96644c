import ./bench { Bench, Failure, FakeJournal }
import ./changes { Change, Matches }
import ./graves { Mark, Miss, SavedSearch }
import ./protocol { ReadRules, RulesText, Tried, problem }
import ./samples { put }

with Journal = FakeJournal {}

// Helper 2 has an open trial of "w -> v".
fn with_trial() -> Bench {
  var bench = Bench.with_nowak()
  tried = bench.try_rules("w -> v")
  bench.settle()
  expect bench.responses[tried] is some(:tried(_))
  bench
}

fn answer(edit bench: Bench, request: Request) -> Response? {
  asked = bench.ask(request)
  bench.responses[asked]
}

// Returns `is_trying` and `is_rebuilding`.
fn activity(edit bench: Bench) -> (Bool, Bool) {
  some(:status(status)) = answer(edit bench, :status) else panic("it's answered at once")
  (status.is_trying, status.is_rebuilding)
}

const trial_rules = Request.rules(ReadRules { trial: true })

fn expect_no_trace(edit bench: Bench) {
  bench.wait(1s)
  (search, trial_search) = (bench.search("Novak"), bench.search_trial("Novak"))
  bench.settle()
  expect bench.error(trial_search) == :not_found
  expect bench.found(search) == "" and bench.children.keys() == [1]
  expect activity(edit bench) == (false, false)
  expect answer(edit bench, trial_rules) == problem(:not_found, "no trial is under way")
  expect not Journal.entries.any(entry => entry is :adopt_rules(_))
}

test "a trial's reply is of the moment of the try, and needs no serving helper" {
  var bench = Bench.with_nowak()
  _ = bench.save_search("Novak", "a", required: false)
  _ = bench.save_search("Nowack", "a", required: true)
  tried = bench.try_rules("w -> v")

  _ = bench.ask(:forget_search(SavedSearch { name: "Nowack", grave: "a" }))
  _ = bench.save_search("Sowa", "a", required: true)
  saved = bench.correct([put("a", "Lis"), put("b", "Novak")])
  expect bench.responses[saved] is some(:saved(_))

  bench.drain(2)
  search = SavedSearch { name: "Nowack", grave: "a" }
  gained = Matches { graves: 1, examples: ["nowak"] }
  expect bench.responses[tried] == :tried(Tried {
    mark: Mark { position: 1, records: 1 },
    missed: [Miss { search, required: true, surname: "Nowak" }],
    changes: [Change { name: "novak", gained, lost: Matches { graves: 0, examples: [] } }],
  })

  expect answer(edit bench, :report) == bench.responses[tried]
}

test "a trial is under way from the try, and keeps other work out" {
  var bench = Bench.with_nowak()
  busy = problem(:busy, "a trial is under way")
  _ = bench.try_rules("w -> v")
  expect answer(edit bench, :report) == busy
  if each(true, false) { bench.settle() }

  expect activity(edit bench) == (true, false)
  expect answer(edit bench, trial_rules) == :rules(RulesText { rules: "w -> v" })
  for other in [bench.try_rules("w -> v"), bench.try_rules("w"), bench.rebuild("w -> v\n")] {
    expect bench.responses[other] == busy
  }
}

test "a rebuild keeps a trial out until its report is made, and isn't one" {
  var bench = Bench.with_nowak()
  _ = bench.rebuild("w -> v")
  if each(true, false) { bench.drain(2) }
  tried = bench.try_rules("w -> v")
  expect bench.responses[tried] == problem(:busy, "a rebuild is under way")
  search = bench.search_trial("Novak")
  expect bench.error(search) == :not_found
  expect activity(edit bench) == (false, true)
  expect answer(edit bench, trial_rules) == problem(:not_found, "no trial is under way")
}

test "rules with a mistake open no trial" {
  var bench = Bench.with_nowak()
  tried = bench.try_rules("w")
  expect bench.responses[tried]
    == problem(:invalid, "line 1 of the rules: expected PATTERN -> REPLACEMENT")
  expect_no_trace(edit bench)
}

// Ends helper 2's trial by a `cancel` or by each failure, and returns the code that's due to
// whoever was waiting for it. The helper has to owe a reply.
fn end_trial(edit bench: Bench) -> protocol.Code {
  bench.drain(1)
  if each(true, false) {
    expect answer(edit bench, :cancel) == :canceled
    return :canceled
  }

  bench.fail_helper(2, each(Failure.all), wrong_answer: :audited(Map()))
  :unavailable
}

test "a trial that ends while it's being built answers its try" {
  var bench = Bench.with_nowak()
  _ = bench.save_search("Novak", "a", required: false)
  tried = bench.try_rules("w -> v")
  for _ in 0..each(0..4) { expect bench.step(2) }
  code = end_trial(edit bench)
  expect bench.error(tried) == code and answer(edit bench, :report) == bench.responses[tried]
  expect_no_trace(edit bench)
}

test "an open trial that ends answers its searches, isn't restarted, and leaves its reply" {
  var bench = with_trial()
  searches = [bench.search_trial("Novak"), bench.search_trial("Lis")]
  code = end_trial(edit bench)
  expect searches.all(search => bench.error(search) == code)
  expect answer(edit bench, :report) is some(:tried(_))
  expect_no_trace(edit bench)
}

test "a trial stays open if it's unused, or the serving helper is replaced" {
  var bench = with_trial()
  bench.wait(24h)
  bench.crash(1)
  bench.wait(1s)
  (search, trial_search) = (bench.search("Novak"), bench.search_trial("Novak"))
  bench.settle()
  expect bench.found(search) == "" and bench.found(trial_search) == "a"
  expect activity(edit bench) == (true, false) and bench.children.keys().sorted() == [2, 3]
}

test "a trial is searched only once it's open, and has the edits made while it was built" {
  var bench = Bench.with_nowak()
  tried = bench.try_rules("w -> v")
  _ = bench.correct([put("b", "Novak"), put("c", "Nowak"), :remove("a")])
  while bench.responses[tried] is none {
    early = bench.search_trial("Novak")
    expect bench.error(early) == :busy and bench.step(2)
  }

  search = bench.search_trial("Novak")
  bench.drain(2)
  expect bench.found(search) == "b c"
}

// Sends searches for Novak until one is turned away, and returns the others.
fn fill_queue(edit bench: Bench, is_trial: Bool) -> List<Int> {
  var waiting = List<Int>()
  for _ in 0..500 {
    search = if is_trial { bench.search_trial("Novak") } else { bench.search("Novak") }
    if bench.error(search) == :busy { break }
    waiting.push(search)
  }

  waiting
}

test "16 trial searches may wait beside 448 others, and hold up no correction" {
  var bench = with_trial()
  early = if each(true, false) { fill_queue(edit bench, is_trial: false) } else { [] }
  trial = fill_queue(edit bench, is_trial: true)
  ordinary = early + fill_queue(edit bench, is_trial: false)
  expect trial.size == 16 and ordinary.size == 448

  saved = bench.correct([put("b", "Lis")])
  expect bench.responses[saved] is some(:saved(_))
  expect bench.step(2) and fill_queue(edit bench, is_trial: true).size == 1

  bench.settle()
  expect trial.all(search => bench.found(search) == "a")
  expect ordinary.all(search => bench.found(search) == "")
}

test "a trial goes live with its own helper, and is both a trial and a rebuild until then" {
  var bench = with_trial()
  rebuild = bench.rebuild("w -> v")
  expect activity(edit bench) == (true, true) and bench.children.keys() == [1, 2]
  for other in [bench.rebuild("w -> v"), bench.try_rules(""), bench.ask(:report)] {
    expect bench.responses[other] == problem(:busy, "a rebuild is under way")
  }

  search = bench.search_trial("Novak")
  expect bench.step(2) and bench.responses[search] is none
  late = bench.search_trial("Novak")
  expect activity(edit bench) == (false, true) and bench.error(late) == :not_found

  bench.settle()
  expect bench.found(search) == "a" and bench.children.keys() == [2]
  expect bench.responses[rebuild] is some(:switched(switched)) and switched.changes == []
}

test "a trial that's still being built can't go live" {
  var bench = Bench.with_nowak()
  _ = bench.try_rules("w -> v")
  for _ in 0..each(0..4) { expect bench.step(2) }
  rebuild = bench.rebuild("w -> v")
  expect bench.responses[rebuild] == problem(:busy, "a trial is under way")
}

test "a trial that ends while it's going live answers its rebuild and its searches" {
  var bench = with_trial()
  _ = bench.save_search("Novak", "a", required: true)
  waiting = [bench.rebuild("w -> v"), bench.search_trial("Novak")]
  code = end_trial(edit bench)
  expect waiting.all(request => bench.error(request) == code)
  expect_no_trace(edit bench)
}

test "a trial that can't switch stays open, and lets go of the writes that it held" {
  var bench = with_trial()
  outcome: Journal.append? = each(none, :failed, :unknown)
  rebuild = bench.rebuild("w -> v")
  _ = bench.save_search("Lis", "a", required: outcome is none)
  expect bench.step(2)  // That audit is outdated.
  (held, search) = (bench.correct([put("a", "Lis")]), bench.search_trial("Novak"))
  expect bench.responses[held] is none

  if outcome is some(fault) { Journal.append.answer_next(fault) }
  bench.settle()
  expect bench.responses[rebuild] is some(:refused(_) | :error(_))
  expect answer(edit bench, :report) == bench.responses[rebuild]
  expect bench.responses[held] is some(:saved(_)) and bench.found(search) == "a"
  expect activity(edit bench) == (true, false)

  again = bench.rebuild("w -> v")
  bench.settle()
  expect bench.responses[again] is some(:switched(_)) and bench.children.keys() == [2]
}

test "trial searches that outlast their trial count among the 16, and not among the 448" {
  var bench = with_trial()
  _ = bench.rebuild("w -> v")
  trial = fill_queue(edit bench, is_trial: true)
  expect bench.step(2)
  bench.drain(1)
  ordinary = fill_queue(edit bench, is_trial: false)
  expect trial.size == 16 and ordinary.size == 448

  _ = bench.try_rules("")
  bench.drain(3)
  if each(true, false) { bench.crash(2) }
  expect fill_queue(edit bench, is_trial: true) == []

  bench.wait(1s)
  bench.settle()
  expect (trial + ordinary).all(search => bench.found(search) == "a")
  expect fill_queue(edit bench, is_trial: true).size == 16
}
