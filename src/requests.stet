// What becomes of each kind of request, and the answers to those that need no helper. The claims
// give the limits as bare numbers, so that a changed constant fails a proof.
part of coordinator

// Each request gets one `:respond`, now or later.
pub fn Coordinator.on_request(edit self, client: ClientId, request: Request) {
  // A search waits behind the others for the serving helper, and notes the position at which it
  // began. If 448 are waiting, it's turned away at once, and they keep their turns.
  claim if request is :search(search) and not search.trial {
    if old @serving.ordinary_searches < 448 {
      (old @serving).askers().is_prefix_of(@serving.askers())
        and @serving.askers().last() is some(asker)
        and asker.client == client
        and asker.name == search.name
        and not asker.is_trial
        and asker.began_at == old @register.position
    } else {
      identical(@serving, old @serving)
        and @actions.last() is some(:respond(told, :error(refusal)))
        and told == client
        and refusal.code == :busy
    }
  }

  // A trial search waits for the trial's helper in the same way, if and only if the trial has
  // opened and fewer than 16 are waiting.
  claim if request is :search(search) and search.trial {
    if (old @attempt) is some(before)
        and before.stage.is_trial()
        and before.stage is not :previewing(_)
        and (old self).waiting_trial_searches() < 16 {
      @attempt is some(trial)
        and before.link.askers().is_prefix_of(trial.link.askers())
        and trial.link.askers().last() is some(asker)
        and asker.client == client
        and asker.name == search.name
        and asker.began_at == old @register.position
    } else {
      identical(@attempt, old @attempt)
        and @actions.last() is some(:respond(told, :error(refusal)))
        and told == client
        and refusal.code == if (old self).is_trying() { :busy } else { :not_found }
    }
  }

  // Opening a trial or searching it touches neither what's saved nor the serving helper.
  claim if request is :try_rules(_) or request is :search(search) and search.trial {
    Journal.append never called
      and identical(@register, old @register)
      and identical(@serving, old @serving)
  }

  // Only a rebuild of the very same text takes a trial live.
  claim if @is_rebuilding() and not (old self).is_rebuilding() {
    request is :rebuild(new)
      and @attempt?.rules == new.rules
      and if (old @attempt) is some(trial) { trial.stage is :open and trial.rules == new.rules }
  }

  claim request is :show(_) or answers_in(@actions) == answers_in(old @actions)

  // A write is acknowledged only if it's been committed just as it was sent. One that's held isn't.
  claim if entry_for(request) is some(entry)
      and last Coordinator.commit(_, entry) returned response
      and response is :saved(_) {
    acknowledgments_in(@actions) == acknowledgments_in(old @actions) + [:respond(client, response)]
  } else {
    acknowledgments_in(@actions) == acknowledgments_in(old @actions)
  }

  claim @held == old @held
    or entry_for(request) is some(entry) and @held == old @held + [(client, entry)]

  match request {
    :correct(correct) => @write(client, :correct(correct.edits))
    :search(search) if search.trial => @search_trial(client, search.name)
    :search(_) if @serving.ordinary_searches >= max_waiting_searches => {
      @respond(client, problem(:busy, "too many searches are waiting, so try again soon"))
    }
    :search(search) => @serving.search(client, search.name, is_trial: false, register: @register)
    :show(show) => @respond(client, @show(show.id))
    :save_search(saved) => @write(client, :save_search(saved.search, saved.required))
    :forget_search(search) => @write(client, :forget_search(search))
    :rebuild(new) => @begin_rebuild(client, new.rules)
    :try_rules(new) => @begin_trial(client, new.rules)
    :cancel => @cancel_attempt(client)
    :report => @respond(client, @report())
    :rules(asked) => @respond(client, @read_rules(asked.trial))
    :status => @respond(client, :status(@status()))
  }
}

fn Coordinator.show(self, id: Str) -> Response {
  grave = @register.graves.get(id) else return problem(:not_found, "there's no grave {id}")
  :found(Found { position: @register.position, graves: [grave.value] })
}

fn Coordinator.read_rules(self, of_trial: Bool) -> Response {
  if not of_trial { return :rules(RulesText { rules: @register.rules }) }
  if @attempt is some(trial) and trial.stage.is_trial() {
    return :rules(RulesText { rules: trial.rules })
  }

  no_trial()
}

fn Coordinator.status(self) -> Status {
  Status {
    position: @register.position,
    records: @register.graves.size,
    is_rebuilding: @is_rebuilding(),
    is_trying: @is_trying(),
    saved_searches: @register.searches.map((search, required) => Expectation { search, required }),
  }
}

// This is for a client that didn't stay for the answer to its `try` or its rebuild.
fn Coordinator.report(self) -> Response {
  if @attempt is some(attempt) and attempt.stage.client() is not none { return @busy() }
  @last_outcome else problem(:not_found, "there's been no rebuild since the daemon started")
}
