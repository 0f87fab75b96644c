// A trial, from its `try` until a rebuild takes it up. Its helper is sent the snapshot, and then at
// once an audit and a comparison, so both are of the moment of the `try`, and neither needs the
// serving helper. From then on it's sent each edit, like any new helper.
part of coordinator

fn Coordinator.begin_trial(edit self, client: ClientId, source: Str) {
  // Its helper has the new rules, and is asked to compare them with those in force, on the graves
  // as they are now.
  claim if (old @attempt) is none and @attempt is some(trial) {
    trial.rules == source
      and trial.link.jobs.last() is some(job)
      and job.order is :compare(:old_rules(old_rules), _)
      and old_rules == @register.rules
      and job.mark == @register.mark()
  }

  if @objection_to(source) is some(refusal) { return @respond(client, refusal) }

  var link = @new_link(source, 0s)
  ask_for_audit(edit link, @register)
  ask_for_report(edit link, :old_rules(@register.rules), @register)
  preview = Preview { client, missed: gate.possible_misses(@register) }
  @attempt = Attempt { rules: source, link, stage: :previewing(preview) }
}

fn Coordinator.note_trial_misses(edit self, audit: Audit) {
  // The audit that follows a `try` changes neither who answers searches nor what's saved, however
  // fit the helper is.
  claim Journal.append never called
    and identical(@register, old @register)
    and identical(@serving, old @serving)

  edit trial = @attempt else panic("only an attempt has a second helper")
  :previewing(preview) = edit trial.stage else panic("an open trial isn't audited")
  preview.missed.retain(miss => audit.found.get(miss.search) == false)
}

fn Coordinator.leave_trial_open(edit self, take outcome: Response) {
  proved require outcome is not :found(_) | :saved(_)
  proved require @is_trying()

  edit trial = @attempt else panic("only a trial that has begun can open")
  client = trial.stage.client()
  trial.stage = :open
  @conclude(client, outcome)
}

fn Coordinator.search_trial(edit self, client: ClientId, name: Name) {
  is_full = @waiting_trial_searches() >= max_waiting_trial_searches
  edit trial = @attempt else return @respond(client, no_trial())
  if not trial.stage.is_trial() { return @respond(client, no_trial()) }
  if trial.stage is :previewing(_) {
    return @respond(client, problem(:busy, "the trial is still being built"))
  }

  if is_full {
    return @respond(
      client,
      problem(:busy, "too many trial searches are waiting, so try again soon"),
    )
  }

  trial.link.search(client, name, is_trial: true, register: @register)
}

// The serving helper may still owe some from when it was a trial's.
fn Coordinator.waiting_trial_searches(self) -> Int {
  @serving.trial_searches + if @attempt is some(trial) { trial.link.trial_searches } else { 0 }
}

fn no_trial() -> Response { problem(:not_found, "no trial is under way") }
