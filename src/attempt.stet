// An attempt is a trial or a rebuild: a second helper, under rules that someone has proposed.
// There's one at a time. This has its stages, and what trials and rebuilds have in common.
part of coordinator

// Only a trial has the first two. `previewing` has the saved searches that aren't known to find
// their graves, as they stood at the `try`.
type Stage =
  | previewing(List<Miss>)
  | open
  | catching_up
  | holding_until(MonotonicTime)
  | reporting(Reporting)

// `switched` is the response, but for its changes.
type Reporting { switched: Switched, old_rules: Text, failures: Int = 0 }

// `link` is the helper that isn't serving: the new one before the switch, and the one that's to
// make the report after it. `client` is waiting for the outcome, so an open trial has none.
type Attempt {
  client: ClientId?,
  rules: Text,
  link: Link,
  stage: Stage = :catching_up,
  is_trial: Bool = false,
}

fn Coordinator.is_rebuilding(self) -> Bool {
  @attempt?.stage is some(:catching_up | :holding_until(_) | :reporting(_))
}

fn Coordinator.is_trying(self) -> Bool { @attempt is some(attempt) and attempt.is_trial }

fn Coordinator.busy(self) -> Response {
  problem(:busy, if @is_rebuilding() { "a rebuild is under way" } else { "a trial is under way" })
}

// Returns why no helper should be built under these rules.
fn Coordinator.objection_to(self, source: Str) -> Response? {
  if @attempt is not none { return @busy() }
  _ = rules.parse(source) catch e { return problem(:invalid, "{e}") }
  none
}

fn ask_for_report(edit link: Link, other_rules: Str, register: Register) {
  proved require link.edits == register.edits

  link.order(:compare(other_rules, register.searches.map((search, _) => search.name)), register)
}

fn Coordinator.cancel_attempt(edit self, client: ClientId) {
  match @attempt?.stage {
    none => @respond(client, problem(:not_found, "no rebuild is under way"))
    some(:reporting(_)) => @respond(client, problem(:busy, "the new helper has already taken over"))
    some(:previewing(_) | :open | :catching_up | :holding_until(_)) => {
      what = if @is_trying() { "trial" } else { "rebuild" }
      @end_attempt(problem(:canceled, "the {what} was canceled, so the old helper stays"))
      @respond(client, :canceled)
    }
  }
}

// Any trial searches that are waiting get the outcome too.
fn Coordinator.end_attempt(edit self, take outcome: Response) {
  proved require outcome is not :found(_) | :saved(_)
  claim @attempt is none
  claim identical(@serving, old @serving) and identical(@register, old @register)
  claim @last_outcome == if (old @attempt)?.client is none { old @last_outcome } else { outcome }

  var attempt = @attempt.take() else panic("only an attempt that has begun can end")
  @actions.push(:kill(attempt.link.id))
  askers = attempt.link.take_askers()
  for at, asker in askers {
    invariant every earlier in askers[..at] { is_kept(earlier, @serving, @actions) }

    @actions.push(:respond(asker.client, outcome))
  }

  @conclude(attempt.client, outcome)
}

// Answers a `try` or a rebuild, if one is waiting.
fn Coordinator.conclude(edit self, waiting: ClientId?, take outcome: Response) {
  proved require outcome is not :found(_) | :saved(_)

  client = waiting else return
  @last_outcome = outcome
  @respond(client, outcome)
}

// This is for a client that didn't stay for the answer to its `try` or its rebuild.
fn Coordinator.report(self) -> Response {
  if @attempt is some(attempt) and attempt.client is not none { return @busy() }
  @last_outcome else problem(:not_found, "there's been no rebuild since the daemon started")
}
