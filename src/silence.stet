// How a helper's silence is timed. One that owes a reply and says nothing for the daemon's patience
// is killed. But the daemon may itself be suspended, or stuck in a slow sync, at any moment, and a
// helper mustn't be blamed for that. So its clock only runs while the next move is the helper's:
//
// 1. An idle helper is sent an order, which makes its clock `pending`. The order is only queued so
//    far, and the daemon may be held up before it writes it.
// 2. Within `clock_delay`, the daemon goes through its pipes (`Daemon.listen`), and writes all the
//    orders that fit. Only then is the clock `running` (`Coordinator.on_orders_written`).
// 3. Any output makes it `pending` again, since the helper may now need the daemon to read more of
//    a long reply, or to write more of a long order. It would be silent while it read that order,
//    so it writes a space for each piece (`helper.read_more`). Its last reply makes it `idle`.
// 4. When the patience is up, the daemon listens to the helpers once more (`Daemon.look_afresh`).
//    The helper is killed only if its time had run out before that began
//    (`Coordinator.fail_hung_helpers`), so a reply that's lying in the pipe always saves it.

// Starting a helper's clock takes the daemon a millisecond, so it waits until most have replied.
const clock_delay = 50ms

pub type Silence = idle | pending(since: MonotonicTime) | running(since: MonotonicTime)

// The helper has been sent an order. One that it already owes keeps its time.
pub fn Silence.on_order(edit self, now: MonotonicTime) {
  if self is :idle { self = :pending(now) }
}

// The daemon has written all of the helper's orders that fit in its pipe.
pub fn Silence.on_orders_written(edit self, now: MonotonicTime) {
  if self is :pending(_) { self = :running(now) }
}

// The helper has written something, if only a part of a reply.
pub fn Silence.on_output(edit self, now: MonotonicTime) {
  if self is :running(_) { self = :pending(now) }
}

pub fn Silence.on_reply(edit self, now: MonotonicTime, owes_more: Bool) {
  self = if owes_more { :pending(now) } else { :idle }
}

// Returns when the helper will count as hung, if its clock is running.
pub fn Silence.hung_at(self, patience: Duration) -> MonotonicTime? {
  if self is :running(since) { since + patience } else { none }
}

// Returns when the clock is next due to start or to run out.
pub fn Silence.deadline(self, patience: Duration) -> MonotonicTime? {
  if self is :pending(since) { since + clock_delay } else { @hung_at(patience) }
}
