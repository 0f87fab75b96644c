// Random mixes of requests, slow and broken helpers, disk faults and restarts, checked against a
// plain model. The model learns only what clients could, apart from when new rules reach the
// journal.
import ./bench { Appended, Bench, FakeJournal, code_of }
import ./changes { Change }
import ./graves { Mark, Miss, SavedSearch }
import ./journal { Journal }
import ./protocol { Found, ReadRules, Response, RulesText, Saved, Switched }
import ./samples { Cemetery, Plot, RuleSet, SampleEdit, Surname }

with Journal = FakeJournal {}

// In a `round` the daemon hears from helpers, then from clients, and only then acts.
type Step =
  | ask(Ask)
  | helper(HelperEvent)
  | round(FewEvents, FewAsks)
  | wait(is_long: Bool)
  | disk(Appended)
  | restart(replays_doubt: Bool)

type Ask =
  | write(Write)
  | search(Surname)
  | rebuild(RuleSet)
  | try_rules(RuleSet)
  | search_trial(Surname)
  | cancel

type Write = correct(Batch) | save(Surname, Plot, required: Bool) | forget(Surname, Plot)

type HelperEvent =
  | work(is_newest: Bool, orders: Orders)
  | crash(is_newest: Bool)
  | skip_answer(is_newest: Bool)

type Orders = Int where 1 <= it <= 4
type Batch = List<SampleEdit> where it.size <= 3
type FewEvents = List<HelperEvent> where it.size <= 2
type FewAsks = List<Ask> where it.size <= 3
type Failures = List<(FewAsks, Bool)> where it.size <= 3

// `allowed` has what the search should find at each moment since it began. `mishaps` counts the
// steps since then that could have cost a helper its life. A trial search has its trial's
// rules in `trial` until the switch, and may be turned away unless that trial was surely open.
type OpenSearch {
  name: Surname,
  allowed: List<Found>,
  mishaps: Int = 0,
  is_trial: Bool = false,
  trial: RuleSet? = none,
  may_be_turned_away: Bool = false,
}

// `allowed` has what a switch would have reported when the `try` was taken. In a round, that may be
// before or after each earlier write. `is_taken` is false until the step is over.
type OpenTry { rules: RuleSet, allowed: List<Preview>, is_taken: Bool = false }
type Preview { mark: Mark, missed: Set<Miss>, changes: List<Change> }

// `id` is its `try`.
type Trial { id: Int, rules: RuleSet }

type OpenRebuild { rules: RuleSet, switch: Switch? = none }

// `before` is the rules that it replaced. `reports` has the true report at each moment since, with
// its position, and `mishaps` counts as for a search, from the step that made the switch.
type Switch {
  mark: Mark,
  missed: Set<Miss>,
  before: RuleSet,
  reports: List<(Int, List<Change>)> = [],
  mishaps: Int,
}

type Model {
  cemetery: Cemetery = Cemetery.new(),
  position: Int = 0,
  rules: RuleSet = :exact,
  saved: Map<SavedSearch, Bool> = Map(),
  trial: Trial? = none,
  last_cancel: Int = -1,
  in_doubt: Write? = none,
  entries_seen: Size = 0,
  mishaps_unobserved: Int = 0,
  // The requests that are yet to be answered, in the order that they were made.
  writes: Map<Int, Write> = Map(),
  searches: Map<Int, OpenSearch> = Map(),
  rebuilds: Map<Int, OpenRebuild> = Map(),
  tries: Map<Int, OpenTry> = Map(),
}

fn saved_search(name: Surname, plot: Plot) -> SavedSearch {
  SavedSearch { name: name.text, grave: plot.id }
}

fn Model.mark(self) -> Mark { Mark { position: @position, records: @cemetery.graves.size } }

fn Model.found(self, name: Surname, trial: RuleSet? = none) -> Found {
  Found { position: @position, graves: @cemetery.search(trial else @rules, name.text) }
}

fn Model.misses(self, rules: RuleSet) -> Set<Miss> {
  all = @saved.map((search, required) => {
    grave = @cemetery.graves.first_where(each => each.id == search.grave)
    Miss { search, required, surname: grave?.surname }
  })

  Set.of(all.filter(each => {
    not @cemetery.search(rules, each.search.name).any(grave => grave.id == each.search.grave)
  }))
}

fn Model.preview(self, rules: RuleSet) -> Preview {
  changes = @cemetery.report(@rules, rules, @saved.map((search, _) => search.name))
  Preview { mark: @mark(), missed: @misses(rules), changes }
}

// `cause` is the write that led to this moment, if one did.
fn Model.note_moment(edit self, cause: Int = -1) {
  for id in @searches.keys() {
    @searches[id].allowed.push(@found(@searches[id].name, @searches[id].trial))
  }

  for id in @tries.keys() {
    if cause < id and not @tries[id].is_taken {
      @tries[id].allowed.push(@preview(@tries[id].rules))
    }
  }

  for _, edit rebuild in @rebuilds {
    edit switch = rebuild.switch else continue
    names = @saved.map((search, _) => search.name)
    switch.reports.push((@position, @cemetery.report(switch.before, rebuild.rules, names)))
  }
}

fn Model.note_mishap(edit self) {
  for id in @searches.keys() { @searches[id].mishaps += 1 }
  for _, edit rebuild in @rebuilds {
    if edit rebuild.switch is some(switch) { switch.mishaps += 1 }
  }

  @mishaps_unobserved += 1
}

// Returns whether a write names something that isn't there.
fn Model.refuses(self, write: Write) -> Bool {
  match write {
    :save(_, plot, _) => not @cemetery.has(plot.id)
    :forget(name, plot) => not @saved.has(saved_search(name, plot))
    :correct(batch) => {
      var trial = copy @cemetery
      for sample in batch {
        if sample is :remove(plot) and not trial.has(plot.id) { return true }
        trial.apply(sample.to_edit())
      }

      false
    }
  }
}

// Returns the number of puts that were unchanged.
fn Model.apply(edit self, write: Write, id: Int = -1) -> Int {
  var unchanged = 0
  match write {
    :save(name, plot, required) => @saved[saved_search(name, plot)] = required
    :forget(name, plot) => @saved.swap_remove(saved_search(name, plot))
    :correct(batch) => {
      for change in batch.map(sample => sample.to_edit()) {
        if change is :put(grave) and @cemetery.graves.has(grave) { unchanged += 1 }
        @cemetery.apply(change)
      }

      @position += batch.size - unchanged
    }
  }

  @note_moment(id)
  unchanged
}

// A step's switch or refusal comes before its writes, since replies are taken before requests.
fn Model.observe(edit self, edit bench: Bench) {
  for entry in copy Journal.entries[@entries_seen..] {
    if entry is :adopt_rules(source) { @switch_to(source) }
  }

  had_mishap = @mishaps_unobserved > 0
  (@entries_seen, @mishaps_unobserved) = (Journal.entries.size, 0)
  for id, rebuild in @rebuilds {
    if bench.responses[id] is some(response) { @check_rebuild(rebuild, response) }
  }

  // Writes are made in the order that they came.
  for id, write in copy @writes { @check_write(id, write, bench.responses[id] else break) }
  expect @writes.keys().map(id => bench.responses[id] is none).is_sorted()

  for id, search in @searches {
    if bench.responses[id] is some(response) { @check_search(id, search, response) }
  }

  for id in @tries.keys() { @check_try(id, bench.responses[id]) }
  @check_trial(edit bench, had_mishap)

  @tries.retain((id, _) => bench.responses[id] is none)
  @rebuilds.retain((id, _) => bench.responses[id] is none)
  @writes.retain((id, _) => bench.responses[id] is none)
  @searches.retain((id, _) => bench.responses[id] is none)
}

fn Model.check_search(self, id: Int, search: OpenSearch, response: Response) {
  if response is :found(found) {
    expect search.allowed.has(found)
    return
  }

  expect match code_of(response) {
    some(:unavailable) => search.mishaps >= if search.trial is none { 3 } else { 1 }
    some(:canceled) => search.trial is not none and @last_cancel > id
    some(:busy | :not_found) => search.may_be_turned_away
    else => false
  }
}

fn Model.check_try(edit self, id: Int, response: Response?) {
  edit open = @tries[id]
  if response is some(:error(problem)) and problem.code == :busy { return }
  if not open.is_taken { @trial = Trial { id, rules: open.rules } }
  open.is_taken = true
  match response else return {
    :tried(tried) => expect open.allowed.has(Preview {
      mark: tried.mark,
      missed: Set.of(tried.missed),
      changes: tried.changes,
    })
    other => expect code_of(other) is some(:canceled | :unavailable)
  }
}

// A trial lasts until a switch, a restart or a `cancel`, unless its helper may have failed.
fn Model.check_trial(edit self, edit bench: Bench, had_mishap: Bool) {
  if @trial is some(trial) and @last_cancel > trial.id { @trial = none }
  asked = bench.ask(:rules(ReadRules { trial: true }))
  if had_mishap and bench.error(asked) == :not_found { @trial = none }
  match @trial {
    some(trial) => expect bench.responses[asked] == :rules(RulesText { rules: trial.rules.source })
    none => expect bench.error(asked) == :not_found
  }
}

fn Model.switch_to(edit self, source: Str) {
  rules = RuleSet.all.first_where(set => set.source == source) else panic("it's a sample")
  missed = @misses(rules)
  expect not missed.any(each => each.required)

  // Nobody switches past a trial to rules that they haven't seen.
  if @trial.take() is some(trial) { expect trial.rules == rules }
  for _, edit search in @searches { search.trial = none }

  // There's no open rebuild if a restart has replayed rules that were in doubt.
  if @rebuilds.keys().first() is some(id) {
    expect @rebuilds[id].rules == rules and @rebuilds[id].switch is none
    mishaps = @mishaps_unobserved
    @rebuilds[id].switch = Switch { mark: @mark(), missed, before: @rules, mishaps }
  }

  @rules = rules
  @note_moment()
}

fn Model.check_rebuild(self, rebuild: OpenRebuild, response: Response) {
  if rebuild.switch is some(due) {
    expect response is :switched(switched) and due.allows(switched)
  } else if response is :refused(refused) {
    expect Set.of(refused.missed) == @misses(rebuild.rules)
    expect refused.missed.any(each => each.required)
  } else {
    expect code_of(response) is some(:busy | :canceled | :unavailable | :outcome_unknown)
  }
}

// The report is of the switch itself unless a helper may have failed, and it's there unless three
// may have.
fn Switch.allows(self, switched: Switched) -> Bool {
  if switched.mark != @mark or Set.of(switched.missed) != @missed { return false }
  changes = switched.changes else return @mishaps >= 3 and switched.changes_position is none
  allowed = if @mishaps == 0 { @reports[..1] } else { @reports[..] }
  allowed.any(report => switched.changes_position == report.0 and changes == report.1)
}

fn Model.check_write(edit self, id: Int, write: Write, response: Response) {
  if @refuses(write) {
    expect code_of(response) == :not_found
    return
  }

  match Journal.outcome {
    :saved => {
      unchanged = @apply(write, id)
      records = @cemetery.graves.size
      expect response == :saved(Saved { position: @position, records, unchanged })
    }
    :failed => expect code_of(response) == :unavailable
    :unknown => {
      expect code_of(response) == :outcome_unknown
      @in_doubt = write
    }
  }
}

fn Model.ask(edit self, edit bench: Bench, ask: Ask) {
  match ask {
    :write(write) => @writes[send(edit bench, write)] = write
    :search(name) => @searches[bench.search(name.text)] = OpenSearch {
      name,
      allowed: [@found(name)],
    }
    :rebuild(rules) => @rebuilds[bench.rebuild(rules.source)] = OpenRebuild { rules }
    :try_rules(rules) => @tries[bench.try_rules(rules.source)] = OpenTry {
      rules,
      allowed: [@preview(rules)],
    }
    :search_trial(name) => @search_trial(edit bench, name)
    :cancel => @last_cancel = bench.ask(:cancel)
  }
}

fn Model.search_trial(edit self, edit bench: Bench, name: Surname) {
  is_surely_open = @trial is not none and @tries.is_empty() and not bench.is_mid_round
  id = bench.search_trial(name.text)
  if is_surely_open and @searches.count((_, search) => search.is_trial) >= 16 {
    expect bench.error(id) == :busy
    return
  }

  @searches[id] = OpenSearch {
    name,
    allowed: if @trial is some(trial) { [@found(name, trial.rules)] } else { [] },
    is_trial: true,
    trial: @trial?.rules,
    may_be_turned_away: not is_surely_open,
  }
}

fn send(edit bench: Bench, write: Write) -> Int {
  match write {
    :correct(batch) => bench.correct(batch.map(sample => sample.to_edit()))
    :save(name, plot, required) => bench.save_search(name.text, plot.id, required)
    :forget(name, plot) => bench.ask(:forget_search(saved_search(name, plot)))
  }
}

fn Model.befall(edit self, edit bench: Bench, event: HelperEvent) {
  if event is not :work(_, _) { @note_mishap() }
  match event {
    :work(is_newest, orders) => for _ in 0..orders {
      if pick(bench, is_newest) is some(id) { _ = bench.step(id) }
      if not bench.is_mid_round { @observe(edit bench) }
    }
    :crash(is_newest) => if pick(bench, is_newest) is some(id) { bench.crash(id) }
    :skip_answer(is_newest) => if pick(bench, is_newest) is some(id) {
      _ = bench.step(id, instead: :done)
    }
  }
}

fn pick(bench: Bench, is_newest: Bool) -> Int? {
  if is_newest { bench.children.keys().max() } else { bench.children.keys().min() }
}

fn Model.restart(edit self, edit bench: Bench, replays_doubt: Bool) {
  (@writes, @searches, @rebuilds, @tries, @trial) = (Map(), Map(), Map(), Map(), none)
  if Journal.in_doubt.take() is some(entry) and replays_doubt {
    Journal.entries.push(entry)
    if entry is not :adopt_rules(_) { _ = @apply(@in_doubt else panic("its client was told")) }
  }

  bench.restart(copy Journal.entries)
}

fn Model.play(edit self, edit bench: Bench, step: Step) {
  match step {
    :ask(ask) => @ask(edit bench, ask)
    :helper(event) => @befall(edit bench, event)
    :round(events, asks) => {
      bench.begin_round()
      for event in events { @befall(edit bench, event) }
      for ask in asks { @ask(edit bench, ask) }
      bench.end_round()
    }
    :wait(is_long) => {
      @note_mishap()
      bench.wait(if is_long { 1m } else { 1s })
    }
    :disk(outcome) => Journal.outcome = outcome
    :restart(replays_doubt) => @restart(edit bench, replays_doubt)
  }

  @observe(edit bench)
}

fn Model.finish(edit self, edit bench: Bench) {
  for _ in 0..2 {
    @play(edit bench, :wait(is_long: false))
    while bench.children.keys().any(id => bench.step(id)) { @observe(edit bench) }
  }

  expect @writes.is_empty() and @searches.is_empty() and @rebuilds.is_empty() and @tries.is_empty()
  expect bench.children.size == if @trial is none { 1 } else { 2 }
}

fn check(steps: [Step], last_rules: RuleSet) {
  var bench = Bench.new(), model = Model {}
  for step in steps { model.play(edit bench, step) }
  model.finish(edit bench)

  for name in Surname.all {
    model.play(edit bench, :ask(:search(name)))
    model.play(edit bench, :ask(:search_trial(name)))
  }

  model.finish(edit bench)

  // Once all is well again, a rebuild is refused only for a required search. If a trial is open,
  // this takes it live.
  Journal.outcome = :saved
  last = bench.responses.size
  model.play(edit bench, :ask(:rebuild(model.trial?.rules else last_rules)))
  model.finish(edit bench)
  expect bench.responses[last] is some(:refused(_))
    or bench.responses[last] is some(:switched(switched)) and switched.changes is not none
}

fn put_step(plot: Plot, name: Surname) -> Step { :ask(:write(:correct([:put(plot, name)]))) }

// A rebuild has begun, and its first audit is going to be outdated.
fn opening(rules: RuleSet, name: Surname) -> List<Step> {
  [
    put_step(:first, :kowalski),
    :ask(:write(:save(name, :first, required: true))),
    :ask(:rebuild(rules)),
    put_step(:second, :kowalska),
  ]
}

test "searches are fresh, switches are safe, and every request is answered" (
  steps: List<Step>,
  last_rules: RuleSet,
) {
  check(steps, last_rules)
}

test "the same, starting in the middle of a rebuild" (
  rules: RuleSet,
  name: Surname,
  progress: Orders,
  steps: List<Step>,
) {
  check(opening(rules, name) + [:helper(:work(is_newest: true, orders: progress))] + steps, rules)
}

test "the same, starting with requests that wait for the last audit" (
  rules: RuleSet,
  name: Surname,
  waiting: FewAsks,
  disk: Appended,
  events: FewEvents,
  asks: FewAsks,
  steps: List<Step>,
) {
  hold: List<Step> = [
    :helper(:work(is_newest: true, orders: 4)),
    :round([], waiting),
    :disk(disk),
    :round(events, asks),
  ]

  check(opening(rules, name) + hold + steps, rules)
}

// The helper that owes the report is the oldest at first, and then the newest.
test "the same, starting with a report that one helper after another fails at" (
  before: RuleSet,
  after: RuleSet,
  failures: Failures,
  steps: List<Step>,
) {
  (new_works, old_works) = (Step.helper(:work(true, 4)), Step.helper(:work(false, 4)))
  var all: List<Step> = [
    put_step(:first, :kowalski),
    put_step(:second, :kowalska),
    put_step(:third, :kovalski),
  ]
  all.extend([:ask(:rebuild(before)), new_works, old_works, old_works])
  all.extend([:ask(:rebuild(after)), new_works])
  for at, (asks, is_hang) in failures {
    all.push(:round([], asks))
    all.push(if is_hang { :wait(is_long: true) } else { :helper(:crash(is_newest: at > 0)) })
    all.push(:wait(is_long: false))
  }

  check(all + steps, after)
}

// Helper 2 has been told to try these rules, and has yet to do anything.
fn trying(rules: RuleSet, name: Surname) -> List<Step> {
  [
    put_step(:first, :kowalski),
    put_step(:third, :kovalski),
    :ask(:write(:save(name, :first, required: true))),
    :ask(:try_rules(rules)),
    put_step(:second, :kowalska),
  ]
}

test "the same, starting with a trial that's being built or is open" (
  rules: RuleSet,
  name: Surname,
  asks: FewAsks,
  progress: Orders,
  steps: List<Step>,
) {
  work: List<Step> = [:round([], asks), :helper(:work(is_newest: true, orders: progress))]
  check(trying(rules, name) + work + steps, rules)
}

test "the same, starting with a trial that's going live" (
  rules: RuleSet,
  name: Surname,
  waiting: FewAsks,
  disk: Appended,
  events: FewEvents,
  asks: FewAsks,
  steps: List<Step>,
) {
  going_live: List<Step> = [
    :helper(:work(is_newest: true, orders: 4)),
    :ask(:rebuild(rules)),
    :ask(:search_trial(name)),
    :round([], waiting),
    :disk(disk),
    :round(events, asks),
  ]

  check(trying(rules, name) + going_live + steps, rules)
}

test "the same, with one trial search too many" {
  work: List<Step> = [:helper(:work(is_newest: true, orders: 4))]
  check(trying(:both, :kovalski) + work + List.filled(17, Step.ask(:search_trial(:nowak))), :both)
}
