// What's done when a helper fails. The serving one is always replaced, and so is one that owes a
// switch's report, up to a limit. Any other takes its attempt with it.
part of coordinator

const restart_delay = 1s

// A search is given up on once this many helpers have died while it waited.
const max_search_failures = 3

// A report is given up on once this many helpers have failed at it, counting the old one.
const max_report_failures = 3

// The helper has exited, hung or said something wrong. `what` says which, as in "hung".
pub fn Coordinator.on_failure(edit self, helper: HelperId, what: Str) {
  claim Journal.append never called and identical(@register, old @register)

  // A new helper is never promoted to fill a gap.
  claim @serving.id == old @serving.id or Int(@serving.id) > old @helper_count

  // Only its own failure touches the serving helper, and that leaves a trial or a rebuild alone.
  claim if helper == old @serving.id {
    identical(@attempt, old @attempt)
  } else {
    identical(@serving, old @serving)
  }

  if @link(helper) is none { return }
  Log.line("helper {Int(helper)} {system.unquoted_line(what)}")
  if helper == @serving.id { @restart_serving() } else { @on_second_helper_failed(what) }
}

fn Coordinator.restart_serving(edit self) {
  @actions.push(:kill(@serving.id))
  askers = @serving.take_askers()
  @serving = @new_link(@register.rules, restart_delay)
  for at, asker in askers {
    invariant every earlier in askers[..at] { is_kept(earlier, @serving, @actions) }
    invariant @serving.trial_searches <= askers[..at].count(each => each.is_trial)
    invariant @serving.ordinary_searches <= at - askers[..at].count(each => each.is_trial)

    failures = asker.failures + 1
    if failures < max_search_failures {
      @serving.order(:search(asker.name), @register, Asker { ..asker, failures })
    } else {
      @actions.push(
        :respond(asker.client, problem(:unavailable, "the search helper keeps failing"))
      )
    }
  }
}

fn Coordinator.on_second_helper_failed(edit self, what: Str) {
  // The report outlasts two failures, with the same old rules and the same account of the switch.
  claim if (old @attempt)?.stage is some(:reporting(before)) {
    if before.failures < 2 {
      @attempt?.stage == :reporting(Reporting { ..before, failures: before.failures + 1 })
    } else {
      @attempt is none and @last_outcome == :switched(before.switched)
    }
  }

  if @is_trying() {
    return @end_attempt(problem(:unavailable, "the trial's helper {what}, so the trial is over"))
  }

  some(:reporting(reporting)) = @attempt?.stage
    else return @end_attempt(problem(:unavailable, "the new helper {what}, so the old one stays"))

  failures = reporting.failures + 1
  if failures >= max_report_failures { return @end_attempt(:switched(reporting.switched)) }

  var link = @new_link(reporting.old_rules, restart_delay)
  edit attempt = @attempt else panic("only an attempt has a second helper")
  @actions.push(:kill(attempt.link.id))
  ask_for_report(edit link, :new_rules(attempt.rules), @register)
  attempt = Attempt { ..attempt, link, stage: :reporting(Reporting { ..reporting, failures }) }
}
