// Random mixes of requests, slow helpers, crashes and disk faults, checked against a plain model.
// The model learns only what clients could, apart from when new rules reach the journal.
import ./bench { Bench, FakeJournal }
import ./graves { Grave, Id, Mark, Name }
import ./samples { Cemetery, Plot, RuleSet, SampleEdit, Surname }
import ./journal { Journal }

with Journal = FakeJournal {}

type Step =
  | correct(SampleEdit)
  | search(Surname)
  | save(Surname, Plot, required: Bool)
  | rebuild(RuleSet)
  | cancel
  | work(is_newest: Bool, orders: Orders)
  | crash(is_newest: Bool)
  | wait(is_long: Bool)
  | disk(works: Bool)

type Orders = Int where 1 <= it <= 4

// A search's `allowed` has what it should find at each moment since it began.
type Open =
  | correct(SampleEdit)
  | search(name: Surname, allowed: List<List<Grave>>)
  | save(Surname, Plot, required: Bool)
  | other

type Model {
  cemetery: Cemetery = Cemetery.new(),
  edits: Int = 0,
  rules: RuleSet = :exact,
  required: Map<(Name, Id), Bool> = Map(),
  open: Map<Int, Open> = Map(),
  entries_seen: Size = 0,
}

fn Model.note_moment(edit self) {
  for id in @open.keys() {
    if edit @open[id] is :search(name, allowed) {
      allowed.push(@cemetery.search(@rules, name.text))
    }
  }
}

// A step journals its switch, if it has one, before any write that the switch was holding.
fn Model.observe(edit self, bench: Bench) {
  for entry in copy Journal.entries[@entries_seen..] {
    if entry is :adopt_rules(source) { @switch_to(source) }
  }

  @entries_seen = Journal.entries.size
  for id in @open.keys() {
    response = bench.responses[id] else continue
    match (@open[id], response) {
      (:correct(sample), :saved(mark)) => {
        @cemetery.apply(sample.to_edit())
        @edits += 1
        expect mark == Mark { position: @edits, records: @cemetery.graves.size }
        @note_moment()
      }
      (:save(name, plot, required), :saved(_)) => @required[(name.text, plot.id)] = required
      (:search(_, allowed), :found(found)) => expect allowed.has(found.graves)
      (:search(_, _), _) => expect response is :error(problem) and problem.code == :unavailable
      else => {}
    }

    @open.retain((each, _) => each != id)
  }
}

fn Model.switch_to(edit self, source: Str) {
  @rules = RuleSet.all.first_where(set => set.source == source) else panic("it's a sample")
  for (name, id), required in @required {
    if required {
      expect @cemetery.search(@rules, name).any(grave => grave.id == id)
    }
  }

  @note_moment()
}

fn Model.play(edit self, edit bench: Bench, step: Step) {
  match step {
    :correct(sample) => @open[bench.correct([sample.to_edit()])] = :correct(sample)
    :search(name) => {
      @open[bench.search(name.text)] = :search(name, [@cemetery.search(@rules, name.text)])
    }
    :save(name, plot, required) => {
      @open[bench.save_search(name.text, plot.id, required)] = :save(name, plot, required)
    }
    :rebuild(set) => @open[bench.rebuild(set.source)] = :other
    :cancel => @open[bench.ask(:cancel)] = :other
    :work(is_newest, orders) => for _ in 0..orders {
      if pick(bench, is_newest) is some(id) { _ = bench.step(id) }
      @observe(bench)
    }
    :crash(is_newest) => if pick(bench, is_newest) is some(id) { bench.crash(id) }
    :wait(is_long) => bench.wait(if is_long { 1m } else { 1s })
    :disk(works) => Journal.outcome = if works { :saved } else { :failed }
  }

  @observe(bench)
}

fn pick(bench: Bench, is_newest: Bool) -> Int? {
  if is_newest { bench.children.keys().max() } else { bench.children.keys().min() }
}

fn Model.finish(edit self, edit bench: Bench) {
  for _ in 0..2 {
    @play(edit bench, :wait(is_long: false))
    while bench.children.keys().any(id => bench.step(id)) { @observe(bench) }
  }
}

fn check(steps: [Step]) {
  var bench = Bench.new(), model = Model {}
  for step in steps { model.play(edit bench, step) }
  model.finish(edit bench)

  for name in Surname.all { model.play(edit bench, :search(name)) }
  model.finish(edit bench)
  expect model.open.is_empty() and bench.children.size == 1
}

test "searches are fresh, switches are safe, and every request is answered" (steps: List<Step>) {
  check(steps)
}

test "the same, starting in the middle of a rebuild" (
  set: RuleSet,
  name: Surname,
  progress: Orders,
  steps: List<Step>,
) {
  opening: List<Step> = [
    :correct(:put(:first, :kowalski)),
    :save(name, :first, required: true),
    :rebuild(set),
    :correct(:put(:second, :kowalska)),
    :work(is_newest: true, orders: progress),
  ]

  check(opening + steps)
}
