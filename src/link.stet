// The daemon's end of one helper: the orders that it has yet to answer, oldest first. Each order
// notes the mark that its reply has to show, so a helper that has missed an edit is never believed.
import ./graves { Edit, Grave, Id, Mark, Name, after_edits }
import ./helper { Order, Reply, after_load, after_orders }
import ./register { Register }
import ./silence { Silence }

// These keep the daemon from encoding much at once, so that it stays free to answer searches. But a
// helper may only get to run every few milliseconds, and needs enough orders then to keep up.
const max_unanswered = 256
const max_unanswered_bulky = 4
const max_load_bytes = 32 << 10
const max_light_edits = 100

pub type HelperId = distinct Int
pub type ClientId = distinct Int

// A client who's waiting for a search: whether it was asked of a trial, the edit position when it
// began, and how many helpers have died before answering it.
pub data Asker {
  client: ClientId,
  name: Name,
  is_trial: Bool,
  began_at: ProofOnly<Int>,
  failures: Int = 0,
}

pub data Job { order: Order, mark: Mark, asker: Asker? = none }

pub table Fault | message: Str {
  unasked       | "sent a reply that nobody asked for"
  wrong_mark    | "doesn't have the journal's record count and edit position"
  wrong_answer  | "sent an answer that doesn't fit its order"
}

// A helper that has obeyed these orders holds exactly the graves that these edits leave.
pub spec fn agree(orders: [Order], edits: [Edit]) -> Bool {
  opaque
  every id: Id { after_orders(id, orders) == after_edits(none, id, edits) }
}

pub type Link {
  pub readonly id: HelperId,
  pub readonly jobs: Deque<Job> = Deque(),
  pub readonly ordinary_searches: Size = 0,
  pub readonly trial_searches: Size = 0,
  sent: Size = 0,
  // This is none once the helper's process has been started.
  starts_at: MonotonicTime?,
  pub readonly silence: Silence = :idle,
  // Every order that has been queued, and the rules and the register's edits that they stand for.
  pub readonly orders: ProofOnly<List<Order>>,
  pub readonly rules: ProofOnly<Text>,
  pub readonly edits: ProofOnly<List<Edit>>,
}
  claim @sent <= @jobs.size <= @orders.size
  // A helper is timed exactly when it owes a reply.
  claim (@silence is :idle) == (@sent == 0)
  claim @trial_searches == @askers().count(asker => asker.is_trial)
  claim @ordinary_searches + @trial_searches == @askers().size
  claim every at, job in @jobs { job.order == @orders[@orders.size - @jobs.size + at] }
  claim agree(@orders, @edits)
  // The first order gives the helper its rules, and no other changes them.
  claim @orders.first() is some(:begin(source, _)) and source == @rules
  claim every at in 1..@orders.size { @orders[at] is not :begin(_, _) }
  // By the time that the helper comes to a question, it has the graves as of that question's mark.
  claim every at, job in @jobs {
    if job.order is :search(_) | :audit(_) | :compare(_, _) {
      0 <= job.mark.position <= @edits.size
        and agree(@orders[..@orders.size - @jobs.size + at], @edits[..job.mark.position])
    }
  }
  // A search's mark is never from before it began.
  claim every job in @jobs {
    if job.asker is some(asker) {
      job.order == :search(asker.name) and asker.began_at <= job.mark.position
    }
  }
  claim every method except [receive] { @answered() == (old self).answered() }

// The orders that the helper has replied to.
pub spec fn Link.answered(self) -> [Order] { @orders[..@orders.size - @jobs.size] }

// Those who are waiting for this helper, in order.
pub spec fn Link.askers(self) -> [Asker] { @jobs.items().filter_map(job => job.asker) }

// Takes a snapshot of the register, for a helper that will index it under `rules`.
pub fn Link.new(id: HelperId, register: Register, rules: Str, starts_at: MonotonicTime) -> Link {
  claim result.id == id and result.rules == rules and result.edits == register.edits
  claim result.askers().is_empty() and result.answered().is_empty()

  jobs = snapshot(register, rules)
  Link {
    id,
    starts_at,
    orders: proof_only(orders_of(jobs)),
    rules: proof_only(rules),
    edits: register.edits,
    jobs: Deque.of(jobs),
  }
}

spec fn orders_of(jobs: [Job]) -> [Order] { jobs.map(job => job.order) }

fn snapshot(register: Register, rules: Str) -> List<Job> {
  // It holds exactly the register's graves.
  claim every id: Id {
    after_orders(id, orders_of(result)) == register.graves.get(id)?.value
  }

  claim result.size > 0 and result[0].order == :begin(rules, register.position)
  claim every at in 1..result.size { result[at].order is :load(_) }
  claim every job in result { job.asker is none }

  var mark = Mark { position: register.position, records: 0 }
  var jobs: List<Job> = [Job { order: :begin(rules, register.position), mark }]
  var batch = List<Frozen<Grave>>(), batch_bytes = 0
  for _, grave in register.graves {
    invariant every id: Id {
      after_load(after_orders(id, orders_of(jobs)), id, batch)
        == if _rest.has(id) { none } else { register.graves.get(id)?.value }
    }

    batch.push(grave)
    batch_bytes += grave.value.text_bytes()
    mark.records += 1
    if batch_bytes >= max_load_bytes {
      jobs.push(Job { order: :load(replace(edit batch, [])), mark })
      batch_bytes = 0
    }
  }

  if not batch.is_empty() { jobs.push(Job { order: :load(batch), mark }) }
  jobs
}

// Queues an order whose reply has to match the register as it is now.
pub fn Link.order(edit self, take order: Order, register: Register, take asker: Asker? = none) {
  // No edit reaches the register without being passed on.
  proved require register.edits == if order is :apply(edits) { @edits + edits } else { @edits }
  proved require order is not :begin(_, _) | :load(_)
  proved require if asker is some(waiting) {
    order == :search(waiting.name) and waiting.began_at <= register.position
  }

  claim @jobs.size == old @jobs.size + 1
  claim @jobs[old @jobs.size].order == order
  claim @jobs[old @jobs.size].mark.position == register.position
  claim @jobs[old @jobs.size].mark.records == register.graves.size
  claim @edits == register.edits
  claim @askers() == (old self).askers() + if asker is some(waiting) { [waiting] } else { [] }
  claim @trial_searches == old @trial_searches + if asker?.is_trial == true { 1 } else { 0 }

  @orders = proof_only(@orders + [order])
  @edits = register.edits
  if asker is some(waiting) {
    if waiting.is_trial { @trial_searches += 1 } else { @ordinary_searches += 1 }
  }

  @jobs.push_back(Job { order, mark: register.mark(), asker })
}

// Queues a client's search, which begins now.
pub fn Link.search(edit self, client: ClientId, name: Name, is_trial: Bool, register: Register) {
  proved require register.edits == @edits

  asker = Asker { client, name, is_trial, began_at: proof_only(register.position) }
  @order(:search(name), register, asker)
}

// Returns true once, when it's time to start the helper's process.
pub fn Link.start_if_due(edit self, now: MonotonicTime) -> Bool {
  time = @starts_at else return false
  if now < time { return false }
  @starts_at = none
  true
}

// Returns the next order to write to the helper, if it's ready for one.
pub fn Link.next_order(edit self, now: MonotonicTime) -> Order? {
  // The helper is sent each order once, in the order that they were queued.
  claim if result is some(order) {
    @sent == old @sent + 1 and order == @orders[@answered().size + old @sent]
  } else {
    @sent == old @sent
  }

  if @starts_at is not none or @sent == min(max_unanswered, @jobs.size) { return none }
  if @sent >= max_unanswered_bulky and is_bulky(@jobs[@sent].order) { return none }
  @silence.on_order(now)
  @sent += 1
  @jobs[@sent - 1].order
}

fn is_bulky(order: Order) -> Bool {
  :apply(edits) = order else return order is :load(_)
  edits.size > max_light_edits or edits.sum(change => change.text_bytes()) > max_load_bytes
}

// The reply was owed, and has the mark and the kind of answer that the oldest job calls for.
pub spec fn Link.accepts(self, reply: Reply) -> Bool {
  @sent > 0 and reply.mark == @jobs[0].mark and reply.answer.fits(@jobs[0].order)
}

// Returns the job that a reply is for. After a fault, the job is still unanswered.
pub fn Link.receive(edit self, reply: Reply, now: MonotonicTime) -> Job {
  claim succeeds == (old self).accepts(reply)
  claim if succeeds { identical(result, (old @jobs)[0]) }
  claim if succeeds { @answered() == (old self).answered() + [result.order] }
  claim if succeeds {
    (old self).askers() == if result.asker is some(asker) { [asker] + @askers() } else { @askers() }
  }

  claim if fails { identical(self, old self) }

  if @sent == 0 { fail Fault.unasked }
  if reply.mark != @jobs[0].mark { fail Fault.wrong_mark }
  if not reply.answer.fits(@jobs[0].order) { fail Fault.wrong_answer }
  @sent -= 1
  if @jobs[0].asker is some(answered) {
    if answered.is_trial { @trial_searches -= 1 } else { @ordinary_searches -= 1 }
  }

  @silence.on_reply(now, owes_more: @sent > 0)
  @jobs.pop_front() else panic("a job that was sent is in the queue")
}

// Returns the searches that haven't been answered, for another helper to answer instead.
pub fn Link.take_askers(edit self) -> List<Asker> {
  claim result == (old self).askers() and @askers().is_empty()
  claim every asker in result { asker.began_at <= @edits.size }

  askers = @jobs.filter_map(job => job.asker)
  for at in 0..@jobs.size {
    invariant every done in 0..at { @jobs[done].asker is none }

    @jobs[at].asker = none
  }

  (@ordinary_searches, @trial_searches) = (0, 0)
  askers
}

pub fn Link.take_over_searches(edit self, edit other: Link, register: Register) {
  proved require @edits == register.edits and other.edits == register.edits
  claim @askers() == (old self).askers() + (old other).askers() and other.askers().is_empty()
  claim @edits == old @edits

  askers = other.take_askers()
  for asker in askers { @order(:search(asker.name), register, asker) }
}

pub fn Link.on_orders_written(edit self, now: MonotonicTime) { @silence.on_orders_written(now) }

pub fn Link.on_output(edit self, now: MonotonicTime) { @silence.on_output(now) }

// Returns when this link next needs attention, even if nothing arrives.
pub fn Link.deadline(self, patience: Duration) -> MonotonicTime? {
  @starts_at else @silence.deadline(patience)
}
