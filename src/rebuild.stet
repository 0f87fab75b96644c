// A rebuild, from the snapshot to the report. The new helper is sent the snapshot, each edit as
// it's made, and an audit. Audits are repeated until one shows the journal as it is at that moment.
// After the switch the old helper has nothing else to do, so it's the one that works out the
// report. If it fails, another is started under the old rules, from a new snapshot.
part of coordinator

// Under a steady stream of corrections, every audit would be outdated when it came back. So writes
// wait for each audit after the first, but only this long, in case the new helper is slow or stuck.
const max_hold = 1s

// An open trial of the very same text goes live. It's still a trial until it has switched.
fn Coordinator.begin_rebuild(edit self, client: ClientId, source: Str) {
  if edit @attempt is some(trial) and trial.stage is :open and trial.rules == source {
    ask_for_audit(edit trial.link, @register)
    trial.stage = :going_live(Auditing { client })
    return
  }

  if @objection_to(source) is some(refusal) { return @respond(client, refusal) }

  var link = @new_link(source, 0s)
  ask_for_audit(edit link, @register)
  @attempt = Attempt { rules: source, link, stage: :catching_up(Auditing { client }) }
}

// The reply is from the new helper for these rules, and is an audit that shows it to be fit.
spec fn Coordinator.is_passing_audit(self, helper: HelperId, reply: Reply, source: Str) -> Bool {
  @attempt is some(attempt)
    and attempt.stage is :going_live(_) | :catching_up(_)
    and attempt.link.id == helper
    and attempt.rules == source
    and attempt.link.accepts(reply)
    and reply.answer is :audited(found)
    and gate.is_fit(@register, Audit { mark: reply.mark, found })
}

// Say that a new helper has obeyed the orders ahead of an audit, and has answered it truly. If that
// passes, the helper has the journal's very records, and finds the grave of every required search.
pub proof fn switch_is_safe(coordinator: Coordinator, attempt: Attempt, new: Helper, audit: Audit) {
  require identical(coordinator.attempt, some(attempt)) and attempt.stage is not :reporting(_)
  require attempt.link.jobs.first() is some(job)
    and job.order is :audit(_)
    and job.mark == audit.mark
  require new.orders == attempt.link.answered()
  require every search, is_found in audit.found {
    is_found == new.index.finds(search.name, search.grave)
  }

  require gate.is_fit(coordinator.register, audit)

  claim every id: Id {
    new.index.graves.get(id) == coordinator.register.graves.get(id)?.value
  }

  claim every search, required in coordinator.register.searches {
    if required {
      new.index.search(search.name).any(grave => grave.id == search.grave)
    }
  }
}

fn Coordinator.on_audit(edit self, audit: Audit) {
  proved require @is_rebuilding()

  // An unfit helper changes neither who answers searches nor the rules that a restart would use.
  claim if not gate.is_fit(old @register, audit) {
    @serving.id == old @serving.id and Journal.append never called
  }

  claim if @serving.id != old @serving.id {
    (old @attempt) is some(attempt)
      and attempt.stage is :going_live(_) | :catching_up(_)
      and @register.rules == attempt.rules
  }

  claim if @register.rules != old @register.rules {
    (old @attempt) is some(attempt)
      and @serving.id == attempt.link.id
      and Journal.append(:adopt_rules(@register.rules)) returned :saved
  }

  // A fit one that has tried every saved search takes over, unless the journal can't be written.
  claim if gate.judge(old @register, audit) is :take_over {
    (old @attempt) is some(attempt)
      and Journal.append(:adopt_rules(attempt.rules)) called
      and (Journal.append returned :saved) == (@serving.id == attempt.link.id)
  }

  edit attempt = @attempt else panic("only an attempt has a second helper")
  :going_live(auditing) | :catching_up(auditing) =
    edit attempt.stage else panic("a helper isn't audited after the switch")

  match gate.judge(@register, audit) {
    :outdated => {
      ask_for_audit(edit attempt.link, @register)
      auditing.held_until = Clock.monotonic() + max_hold
    }
    :refuse => @decline_switch(:refused(Refused { missed: gate.misses(@register, audit) }))
    :take_over => @switch_over(auditing.client, audit)
  }
}

// The rules are journaled first, so that a restart never goes back on a switch that anyone has
// seen.
fn Coordinator.switch_over(edit self, client: ClientId, audit: Audit) {
  proved require gate.is_fit(@register, audit)
  proved require @attempt?.stage is some(:going_live(_) | :catching_up(_))
  claim if @serving.id != old @serving.id {
    Journal.append(:adopt_rules(@register.rules)) returned :saved
      and @attempt?.stage is some(:reporting(reporting))
      and reporting.old_rules == old @register.rules
      and reporting.failures == 0
  }

  edit attempt = @attempt else panic("only a rebuild switches")
  old_rules = @register.rules
  record(edit @register, :adopt_rules(attempt.rules)) catch refusal {
    return @decline_switch(:error(refusal))
  }

  swap(edit @serving, edit attempt.link)
  @serving.take_over_searches(edit attempt.link, @register)
  Log.line("helper {Int(@serving.id)} took over at position {audit.mark.position}")

  ask_for_report(edit attempt.link, :new_rules(attempt.rules), @register)
  switched = Switched { mark: audit.mark, missed: gate.misses(@register, audit) }
  attempt.stage = :reporting(Reporting { client, switched, old_rules })
}

// There's nothing wrong with the new helper, so a trial keeps it.
fn Coordinator.decline_switch(edit self, take outcome: Response) {
  proved require outcome is not :found(_) | :saved(_)
  claim if (old @attempt) is some(before) and before.stage.is_trial() {
    @attempt is some(trial) and trial.stage is :open and identical(trial.link, before.link)
  }

  if @is_trying() { @leave_trial_open(outcome) } else { @end_attempt(outcome) }
}

// Say that the helper that owes a report, or a trial's reply, has obeyed the orders ahead of it.
// Then it has exactly the graves as they were at the position that its reply has to show.
pub proof fn report_has_its_graves(coordinator: Coordinator, attempt: Attempt, reporter: Helper) {
  require identical(coordinator.attempt, some(attempt))
  require attempt.link.jobs.first()?.order is some(:compare(_, _))
  require reporter.orders == attempt.link.answered()

  spec edits = coordinator.register.edits[..attempt.link.jobs[0].mark.position]
  claim every id: Id {
    reporter.index.graves.get(id) == after_edits(none, id, edits)
  }
}
