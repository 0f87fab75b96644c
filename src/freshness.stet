// Why a search reflects every correction that was acknowledged before it began. This has no code.
//
// - `record` says `:saved` only once an edit is among the register's `edits`, which only grow.
// - `commit` leaves a put out of those only if they already leave its grave just like that.
// - `on_request` and `take_actions` acknowledge a write only then, and nothing else ever does.
// - `on_request` queues a search or turns it away, and notes how many edits there were by then.
// - `keeps_searches` and `keeps_trial_searches` follow the search to any other helper.
// - `search_is_fresh` says what that helper finds when it comes to the search.
// - `on_reply` passes that on to the client.
part of coordinator

// The responses that say that a write is saved.
spec fn acknowledgments_in(actions: [Action]) -> [Action] {
  actions.filter(action => action is :respond(_, :saved(_)))
}

// What the journal should get for this request, if it's a write.
spec fn entry_for(request: Request) -> Entry? {
  match request {
    :correct(correct) => :correct(correct.edits)
    :save_search(saved) => :save_search(saved.search, saved.required)
    :forget_search(search) => :forget_search(search)
    else => none
  }
}

// The responses that list graves.
spec fn answers_in(actions: [Action]) -> [Action] {
  actions.filter(action => action is :respond(_, :found(_)))
}

spec fn keeps_searches(before: Link, after: Link, actions: [Action]) -> Bool {
  every asker in before.askers() { is_kept(asker, after, actions) }
}

// Each search that was waiting for a trial's helper still is, or has gone live with it, or has a
// response.
spec fn keeps_trial_searches(
  before: Attempt?,
  after: Attempt?,
  serving: Link,
  actions: [Action],
) -> Bool {
  trial = before else return true
  every asker in trial.link.askers() {
    is_kept(asker, serving, actions) or after is some(later) and is_kept(asker, later.link, actions)
  }
}

// The search is waiting for this helper, or else it has a response.
spec fn is_kept(asker: Asker, link: Link, actions: [Action]) -> Bool {
  is_waiting = any other in link.askers() {
    other.client == asker.client and other.name == asker.name and other.began_at == asker.began_at
  }

  is_waiting or any action in actions { action is :respond(client, _) and client == asker.client }
}

// Say that the serving helper, or a trial's, has obeyed the orders ahead of a search. Then it finds
// exactly the graves that match, as they were at some position from when the search began until
// now.
pub proof fn search_is_fresh(coordinator: Coordinator, link: Link, helper: Helper, asker: Asker) {
  require identical(link, coordinator.serving)
    or coordinator.attempt is some(trial) and trial.stage.is_trial() and identical(link, trial.link)
  require link.jobs.first()?.asker == asker
  require helper.orders == link.answered()

  spec job = link.jobs[0]
  spec edits = coordinator.register.edits[..job.mark.position]
  spec found = helper.index.search(asker.name)
  spec wanted = helper.index.rules.key(asker.name)
  claim job.order == :search(asker.name)
  claim asker.began_at <= job.mark.position <= coordinator.register.position
  claim every grave in found {
    after_edits(none, grave.id, edits) == grave and helper.index.rules.key(grave.surname) == wanted
  }

  claim every id: Id {
    if after_edits(none, id, edits) is some(grave)
        and helper.index.rules.key(grave.surname) == wanted {
      found.has(grave)
    }
  }
}
