// A rebuild, from the snapshot to the report. The new helper is sent the snapshot, each edit as
// it's made, and an audit. Audits are repeated until one shows the journal as it is at that moment.
// After the switch the old helper has nothing else to do, so it's the one that works out the
// report. If it fails, another is started under the old rules, from a new snapshot.
part of coordinator

// Under a steady stream of corrections, every audit would be outdated when it came back. So writes
// wait for each audit after the first, but only this long, in case the new helper is slow or stuck.
const max_hold = 1s

// A report is given up on once this many helpers have failed at it, counting the old one.
const max_report_failures = 3

// Only a trial has the first two. `previewing` has the saved searches that aren't known to find
// their graves, as they stood at the `try`.
type Stage =
  | previewing(List<Miss>)
  | open
  | catching_up
  | holding_until(MonotonicTime)
  | reporting(Reporting)

// `switched` is the response, but for its changes.
type Reporting { switched: Switched, old_rules: Text, failures: Int = 0 }

// `link` is the helper that isn't serving: the new one before the switch, and the one that's to
// make the report after it. `client` is waiting for the outcome, so an open trial has none.
type Rebuild {
  client: ClientId?,
  rules: Text,
  link: Link,
  stage: Stage = :catching_up,
  is_trial: Bool = false,
}

fn Coordinator.is_rebuilding(self) -> Bool {
  @rebuild?.stage is some(:catching_up | :holding_until(_) | :reporting(_))
}

fn Coordinator.busy(self) -> Response {
  problem(:busy, if @is_rebuilding() { "a rebuild is under way" } else { "a trial is under way" })
}

// Returns why no helper should be built under these rules.
fn Coordinator.objection_to(self, source: Str) -> Response? {
  if @rebuild is not none { return @busy() }
  _ = rules.parse(source) catch e { return problem(:invalid, "{e}") }
  none
}

// An open trial of the very same text goes live. It's still a trial until it has switched.
fn Coordinator.begin_rebuild(edit self, client: ClientId, source: Str) {
  if edit @rebuild is some(trial) and trial.stage is :open and trial.rules == source {
    trial.link.order(:audit(@register.searches.keys()), @register)
    trial.client = client
    trial.stage = :catching_up
    return
  }

  if @objection_to(source) is some(refusal) { return @respond(client, refusal) }

  var link = @new_link(source, 0s)
  link.order(:audit(@register.searches.keys()), @register)
  @rebuild = Rebuild { client, rules: source, link }
}

fn Coordinator.cancel_rebuild(edit self, client: ClientId) {
  match @rebuild?.stage {
    none => @respond(client, problem(:not_found, "no rebuild is under way"))
    some(:reporting(_)) => @respond(client, problem(:busy, "the new helper has already taken over"))
    some(:previewing(_) | :open | :catching_up | :holding_until(_)) => {
      what = if @is_trying() { "trial" } else { "rebuild" }
      @end_rebuild(problem(:canceled, "the {what} was canceled, so the old helper stays"))
      @respond(client, :canceled)
    }
  }
}

// The reply is from the new helper for these rules, and is an audit that shows it to be fit.
spec fn Coordinator.is_passing_audit(self, helper: HelperId, reply: Reply, source: Str) -> Bool {
  @rebuild is some(rebuild)
    and rebuild.stage is :catching_up | :holding_until(_)
    and rebuild.link.id == helper
    and rebuild.rules == source
    and rebuild.link.accepts(reply)
    and reply.answer is :audited(found)
    and gate.is_fit(@register, Audit { mark: reply.mark, found })
}

// Say that a new helper has obeyed the orders ahead of an audit, and has answered it truly. If that
// passes, the helper has the journal's very records, and finds the grave of every required search.
pub proof fn switch_is_safe(coordinator: Coordinator, rebuild: Rebuild, new: Helper, audit: Audit) {
  require identical(coordinator.rebuild, some(rebuild)) and rebuild.stage is not :reporting(_)
  require rebuild.link.jobs.first() is some(job)
    and job.order is :audit(_)
    and job.mark == audit.mark
  require new.orders == rebuild.link.answered()
  require every search, is_found in audit.found {
    is_found == new.index.finds(search.name, search.grave)
  }

  require gate.is_fit(coordinator.register, audit)

  claim every id: Id {
    new.index.graves.get(id) == coordinator.register.graves.get(id)?.value
  }

  claim every search, required in coordinator.register.searches {
    if required {
      new.index.search(search.name).any(grave => grave.id == search.grave)
    }
  }
}

fn Coordinator.on_audit(edit self, audit: Audit) {
  // An unfit helper changes neither who answers searches nor the rules that a restart would use.
  claim if not gate.is_fit(old @register, audit) {
    @serving.id == old @serving.id and Journal.append never called
  }

  claim if @serving.id != old @serving.id {
    (old @rebuild) is some(rebuild)
      and rebuild.stage is :catching_up | :holding_until(_)
      and @register.rules == rebuild.rules
  }

  claim if @register.rules != old @register.rules {
    (old @rebuild) is some(rebuild)
      and @serving.id == rebuild.link.id
      and Journal.append(:adopt_rules(@register.rules)) returned :saved
  }

  // The audit that follows a `try` changes neither, however fit the helper is.
  claim if not (old self).is_rebuilding() {
    Journal.append never called
      and identical(@register, old @register)
      and identical(@serving, old @serving)
  }

  // A fit one that has tried every saved search takes over, unless the journal can't be written.
  claim if (old self).is_rebuilding() and gate.judge(old @register, audit) is :take_over {
    (old @rebuild) is some(rebuild)
      and Journal.append(:adopt_rules(rebuild.rules)) called
      and (Journal.append returned :saved) == (@serving.id == rebuild.link.id)
  }

  edit rebuild = @rebuild else panic("only a rebuild has a second helper")
  match edit rebuild.stage {
    :previewing(missed) => return missed.retain(miss => audit.found.get(miss.search) == false)
    :open | :reporting(_) => panic("only a new helper is audited, and only when it's asked")
    :catching_up | :holding_until(_) => {}
  }

  match gate.judge(@register, audit) {
    :outdated => {
      rebuild.link.order(:audit(@register.searches.keys()), @register)
      rebuild.stage = :holding_until(Clock.monotonic() + max_hold)
    }
    :refuse => @decline_switch(:refused(Refused { missed: gate.misses(@register, audit) }))
    :take_over => @switch_over(audit)
  }
}

// The rules are journaled first, so that a restart never goes back on a switch that anyone has
// seen.
fn Coordinator.switch_over(edit self, audit: Audit) {
  proved require gate.is_fit(@register, audit)
  proved require @rebuild?.stage is some(:catching_up | :holding_until(_))
  claim if @serving.id != old @serving.id {
    Journal.append(:adopt_rules(@register.rules)) returned :saved
      and @rebuild?.stage is some(:reporting(reporting))
      and reporting.old_rules == old @register.rules
      and reporting.failures == 0
  }

  source = @rebuild?.rules else panic("only a rebuild switches")
  old_rules = @register.rules
  response = record(edit @register, :adopt_rules(source))
  if response is not :saved(_) { return @decline_switch(response) }

  edit rebuild = @rebuild else panic("only a rebuild switches")
  swap(edit @serving, edit rebuild.link)
  @serving.take_over_searches(edit rebuild.link, @register)
  Log.line("helper {Int(@serving.id)} took over at position {audit.mark.position}")

  ask_for_report(edit rebuild.link, rebuild.rules, @register)
  switched = Switched { mark: audit.mark, missed: gate.misses(@register, audit) }
  rebuild.stage = :reporting(Reporting { switched, old_rules })
  rebuild.is_trial = false
}

// There's nothing wrong with the new helper, so a trial keeps it.
fn Coordinator.decline_switch(edit self, take outcome: Response) {
  proved require outcome is not :found(_) | :saved(_)
  claim if (old @rebuild) is some(before) and before.is_trial {
    @rebuild is some(trial) and trial.stage is :open and identical(trial.link, before.link)
  }

  if @is_trying() { @leave_trial_open(outcome) } else { @end_rebuild(outcome) }
}

fn ask_for_report(edit link: Link, other_rules: Str, register: Register) {
  proved require link.edits == register.edits

  link.order(:compare(other_rules, register.searches.map((search, _) => search.name)), register)
}

// Say that the helper that owes a report, or a trial's reply, has obeyed the orders ahead of it.
// Then it has exactly the graves as they were at the position that its reply has to show.
pub proof fn report_has_its_graves(coordinator: Coordinator, rebuild: Rebuild, reporter: Helper) {
  require identical(coordinator.rebuild, some(rebuild))
  require rebuild.link.jobs.first()?.order is some(:compare(_, _))
  require reporter.orders == rebuild.link.answered()

  spec edits = coordinator.register.edits[..rebuild.link.jobs[0].mark.position]
  claim every id: Id {
    reporter.index.graves.get(id) == after_edits(none, id, edits)
  }
}

fn Coordinator.on_compared(edit self, take changes: List<Change>, mark: Mark) {
  claim identical(@register, old @register) and identical(@serving, old @serving)
  claim if (old self).is_trying() {
    @last_outcome is some(:tried(tried)) and tried.mark == mark
  } else {
    @last_outcome is some(:switched(switched))
      and switched.changes == changes
      and switched.changes_position == mark.position
  }

  match @rebuild?.stage {
    some(:previewing(missed)) => @open_trial(mark, missed, changes)
    some(:reporting(reporting)) => @end_rebuild(:switched(Switched {
      ..reporting.switched,
      changes,
      changes_position: mark.position,
    }))
    else => panic("a report is asked for at a `try`, or after a switch")
  }
}

fn Coordinator.on_second_helper_failed(edit self, what: Str) {
  // The report outlasts two failures, with the same old rules and the same account of the switch.
  claim if (old @rebuild)?.stage is some(:reporting(before)) {
    if before.failures < 2 {
      @rebuild?.stage == :reporting(Reporting { ..before, failures: before.failures + 1 })
    } else {
      @rebuild is none and @last_outcome == :switched(before.switched)
    }
  }

  if @is_trying() {
    return @end_rebuild(problem(:unavailable, "the trial's helper {what}, so the trial is over"))
  }

  some(:reporting(reporting)) = @rebuild?.stage
    else return @end_rebuild(problem(:unavailable, "the new helper {what}, so the old one stays"))

  failures = reporting.failures + 1
  if failures >= max_report_failures { return @end_rebuild(:switched(reporting.switched)) }

  var link = @new_link(reporting.old_rules, restart_delay)
  edit rebuild = @rebuild else panic("only a rebuild has a second helper")
  @actions.push(:kill(rebuild.link.id))
  ask_for_report(edit link, rebuild.rules, @register)
  rebuild = Rebuild { ..rebuild, link, stage: :reporting(Reporting { ..reporting, failures }) }
}

// Any trial searches that are waiting get the outcome too.
fn Coordinator.end_rebuild(edit self, take outcome: Response) {
  proved require outcome is not :found(_) | :saved(_)
  claim @rebuild is none
  claim identical(@serving, old @serving) and identical(@register, old @register)
  claim @last_outcome == if (old @rebuild)?.client is none { old @last_outcome } else { outcome }

  var rebuild = @rebuild.take() else panic("only a rebuild that has begun can end")
  @actions.push(:kill(rebuild.link.id))
  askers = rebuild.link.take_askers()
  for at, asker in askers {
    invariant every earlier in askers[..at] { is_kept(earlier, @serving, @actions) }

    @actions.push(:respond(asker.client, outcome))
  }

  @conclude(rebuild.client, outcome)
}

// Answers a `try` or a rebuild, if one is waiting.
fn Coordinator.conclude(edit self, waiting: ClientId?, take outcome: Response) {
  proved require outcome is not :found(_) | :saved(_)

  client = waiting else return
  @last_outcome = outcome
  @respond(client, outcome)
}

// This is for a client that didn't stay for the answer to its `try` or its rebuild.
fn Coordinator.report(self) -> Response {
  if @rebuild is some(rebuild) and rebuild.client is not none { return @busy() }
  @last_outcome else problem(:not_found, "there's been no rebuild since the daemon started")
}

fn Coordinator.held_until(self) -> MonotonicTime? {
  if @rebuild?.stage is some(:holding_until(time)) { time } else { none }
}

// Makes the writes that were held, in order, once the audit is over or has had its time.
fn Coordinator.release_writes(edit self, now: MonotonicTime) {
  claim if (old self).held_until() is some(time) and now < time {
    Coordinator.write_now never called and identical(self, old self)
  } else {
    Coordinator.write_now.calls.size == old @held.size
      and @held.is_empty()
      and @held_until() is none
  }

  claim every action in @actions[old @actions.size..] {
    if action is :respond(client, :saved(_)) {
      any write in old @held {
        write.0 == client and Coordinator.commit(_, write.1) returned :saved(_)
      }
    }
  }

  if edit @rebuild is some(rebuild) and rebuild.stage is :holding_until(time) {
    if now < time { return }
    rebuild.stage = :catching_up
  }

  for (client, entry) in replace(edit @held, []) {
    invariant @held_until() is none

    @write_now(client, entry)
  }
}
