// When the coordinator next needs a turn, and which helpers have been silent for too long.
// silence.stet says how that's timed.
part of coordinator

// Returns when to call `take_actions` again, if nothing happens before then.
pub fn Coordinator.deadline(self) -> MonotonicTime? {
  var times = @helpers().filter_map(helper => @link(helper)?.deadline(@patience))
  if @held_until() is some(time) { times.push(time) }
  times.min()
}

// The orders that were taken have been written, as far as the pipes had room.
pub fn Coordinator.on_orders_written(edit self) {
  now = Clock.monotonic()
  @serving.on_orders_written(now)
  if edit @attempt is some(attempt) { attempt.link.on_orders_written(now) }
}

// The helper has written something, if only a part of a reply.
pub fn Coordinator.on_output(edit self, helper: HelperId) {
  if edit @link(helper) is some(link) { link.on_output(Clock.monotonic()) }
}

pub fn Coordinator.has_overdue_helper(self, now: MonotonicTime) -> Bool {
  @helpers().any(helper => @is_overdue(helper, now))
}

fn Coordinator.is_overdue(self, helper: HelperId, now: MonotonicTime) -> Bool {
  @link(helper)?.silence.hung_at(@patience) is some(time) and now >= time
}

fn Coordinator.fail_hung_helpers(edit self, listened_at: MonotonicTime) {
  claim @held == old @held
  claim every action in @actions[old @actions.size..] { action is not :respond(_, :saved(_)) }

  for helper in @helpers() {
    invariant keeps_searches(old @serving, @serving, @actions)
    invariant keeps_trial_searches(old @attempt, @attempt, @serving, @actions)

    if @is_overdue(helper, listened_at) { @on_failure(helper, "didn't reply for {@patience}") }
  }
}
