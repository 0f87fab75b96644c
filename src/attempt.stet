// An attempt is a trial or a rebuild: a second helper, under rules that someone has proposed.
// There's one at a time. This has its stages, and what trials and rebuilds have in common.
part of coordinator

// `link` is the helper that isn't serving: the new one before the switch, and the one that's to
// make the report after it.
type Attempt { rules: Text, link: Link, stage: Stage }

// A `try` goes from `previewing` to `open`. A rebuild of the same text takes that trial to
// `going_live`, and back to `open` if it can't switch. Any other rebuild begins at `catching_up`.
// Either kind of rebuild is `reporting` once it has switched.
type Stage =
  | previewing(Preview)
  | open
  | going_live(Auditing)
  | catching_up(Auditing)
  | reporting(Reporting)

// `missed` has the saved searches that aren't known to find their graves, as they stood at the
// `try`.
type Preview { client: ClientId, missed: List<Miss> }

// `held_until` is when writes stop waiting for the latest audit, and is none if they aren't
// waiting.
type Auditing { client: ClientId, held_until: MonotonicTime? = none }

// `switched` is the response, but for its changes.
type Reporting { client: ClientId, switched: Switched, old_rules: Text, failures: Int = 0 }

fn Stage.is_trial(self) -> Bool { self is :previewing(_) | :open | :going_live(_) }

fn Stage.is_rebuild(self) -> Bool { self is :going_live(_) | :catching_up(_) | :reporting(_) }

// Returns the client who's waiting for the outcome.
fn Stage.client(self) -> ClientId? {
  match self {
    :previewing(preview) => preview.client
    :open => none
    :going_live(auditing) | :catching_up(auditing) => auditing.client
    :reporting(reporting) => reporting.client
  }
}

// A trial is over by its switch. Only an open one has nobody waiting for its outcome.
claim every stage: Stage {
  (stage.client() is none) == (stage is :open)
    and if stage.is_trial() { stage is not :reporting(_) } else { stage.is_rebuild() }
}

fn Coordinator.is_rebuilding(self) -> Bool {
  @attempt is some(attempt) and attempt.stage.is_rebuild()
}

fn Coordinator.is_trying(self) -> Bool { @attempt is some(attempt) and attempt.stage.is_trial() }

fn Coordinator.busy(self) -> Response {
  problem(:busy, if @is_rebuilding() { "a rebuild is under way" } else { "a trial is under way" })
}

// Returns why no helper should be built under these rules.
fn Coordinator.objection_to(self, source: Str) -> Response? {
  if @attempt is not none { return @busy() }
  _ = rules.parse(source) catch e { return problem(:invalid, "{e}") }
  none
}

fn ask_for_audit(edit link: Link, register: Register) {
  proved require link.edits == register.edits

  link.order(:audit(register.searches.keys()), register)
}

fn ask_for_report(edit link: Link, take other: OtherRules, register: Register) {
  proved require link.edits == register.edits

  link.order(:compare(other, register.searches.map((search, _) => search.name)), register)
}

fn Coordinator.cancel_attempt(edit self, client: ClientId) {
  match @attempt?.stage {
    none => @respond(client, problem(:not_found, "no rebuild is under way"))
    some(:reporting(_)) => @respond(client, problem(:busy, "the new helper has already taken over"))
    some(:previewing(_) | :open | :going_live(_) | :catching_up(_)) => {
      what = if @is_trying() { "trial" } else { "rebuild" }
      @end_attempt(problem(:canceled, "the {what} was canceled, so the old helper stays"))
      @respond(client, :canceled)
    }
  }
}

// Any trial searches that are waiting get the outcome too.
fn Coordinator.end_attempt(edit self, take outcome: Response) {
  proved require outcome is not :found(_) | :saved(_)
  claim @attempt is none
  claim identical(@serving, old @serving) and identical(@register, old @register)
  claim @last_outcome
    == if (old @attempt)?.stage is some(:open) { old @last_outcome } else { outcome }

  var attempt = @attempt.take() else panic("only an attempt that has begun can end")
  @actions.push(:kill(attempt.link.id))
  askers = attempt.link.take_askers()
  for at, asker in askers {
    invariant every earlier in askers[..at] { is_kept(earlier, @serving, @actions) }

    @actions.push(:respond(asker.client, outcome))
  }

  @conclude(attempt.stage.client(), outcome)
}

// Answers a `try` or a rebuild, if one is waiting.
fn Coordinator.conclude(edit self, waiting: ClientId?, take outcome: Response) {
  proved require outcome is not :found(_) | :saved(_)

  client = waiting else return
  @last_outcome = outcome
  @respond(client, outcome)
}
