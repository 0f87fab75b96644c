// The daemon's end of one helper: the orders that it has yet to answer, oldest first. Each order
// notes the mark that its reply has to show, so a helper that has missed an edit is never believed.
import ./graves { Grave, Mark }
import ./helper { Order, Reply }
import ./register { Register }

// These keep the daemon from encoding much at once, so that it stays free to answer searches.
const max_unanswered = 4
const max_load_bytes = 32 << 10

pub type HelperId = distinct Int
pub type ClientId = distinct Int

// The client who's waiting for a search, and how many helpers have died before answering it.
pub data Asker { client: ClientId, failures: Int = 0 }

pub data Job { order: Order, mark: Mark, asker: Asker? = none }

pub table Fault | message: Str {
  unasked       | "sent a reply that nobody asked for"
  wrong_mark    | "doesn't have the journal's record count and edit position"
  wrong_answer  | "sent an answer that doesn't fit its order"
}

type Process = starts_at(MonotonicTime) | quiet_since(MonotonicTime)

pub type Link {
  pub readonly id: HelperId,
  pub readonly jobs: Deque<Job> = Deque(),
  sent: Size = 0,
  process: Process,
}
  claim @sent <= @jobs.size

// Takes a snapshot of the register, for a helper that will index it under `rules`.
pub fn Link.new(id: HelperId, register: Register, rules: Str, starts_at: MonotonicTime) -> Link {
  var link = Link { id, process: :starts_at(starts_at) }
  var mark = Mark { position: register.position, records: 0 }
  link.push(Job { order: :begin(rules, register.position), mark })

  var batch = List<Frozen<Grave>>(), batch_bytes = 0
  for _, grave in register.graves {
    batch.push(grave)
    batch_bytes += grave.value.text_bytes()
    mark.records += 1
    if batch_bytes >= max_load_bytes or mark.records == register.graves.size {
      link.push(Job { order: :load(replace(edit batch, [])), mark })
      batch_bytes = 0
    }
  }

  link
}

// Queues an order whose reply has to match the register as it is now.
pub fn Link.order(edit self, take order: Order, register: Register, asker: Asker? = none) {
  claim @jobs.size == old @jobs.size + 1
  claim @jobs[old @jobs.size].mark.position == register.position
  claim @jobs[old @jobs.size].mark.records == register.graves.size

  @push(Job { order, mark: register.mark(), asker })
}

fn Link.push(edit self, take job: Job) { @jobs.push_back(job) }

// Returns true once, when it's time to start the helper's process.
pub fn Link.start_if_due(edit self, now: MonotonicTime) -> Bool {
  :starts_at(time) = @process else return false
  if now < time { return false }
  @process = :quiet_since(now)
  true
}

// Returns the next order to write to the helper, if it's ready for one.
pub fn Link.next_order(edit self, now: MonotonicTime) -> Order? {
  if @process is :starts_at(_) or @sent == min(max_unanswered, @jobs.size) { return none }
  if @sent == 0 { @process = :quiet_since(now) }
  @sent += 1
  @jobs[@sent - 1].order
}

// Returns the job that a reply is for. After a fault, the job is still unanswered.
pub fn Link.receive(edit self, reply: Reply, now: MonotonicTime) -> Job {
  claim succeeds
    == (old @sent > 0
      and reply.mark == (old @jobs)[0].mark
      and reply.answer.fits((old @jobs)[0].order))

  claim if succeeds { identical(result, (old @jobs)[0]) }
  claim if fails { identical(self, old self) }

  if @sent == 0 { fail Fault.unasked }
  if reply.mark != @jobs[0].mark { fail Fault.wrong_mark }
  if not reply.answer.fits(@jobs[0].order) { fail Fault.wrong_answer }
  @sent -= 1
  @process = :quiet_since(now)
  @jobs.pop_front() else panic("a job that was sent is in the queue")
}

// Returns the searches that haven't been answered, for another helper to answer instead.
pub fn Link.take_searches(edit self) -> List<(Order, Asker)> {
  var searches = List<(Order, Asker)>()
  for at in 0..@jobs.size {
    if @jobs[at].asker.take() is some(asker) { searches.push((@jobs[at].order, asker)) }
  }

  searches
}

// Returns when the helper will count as hung, if it owes a reply.
pub fn Link.hung_at(self, patience: Duration) -> MonotonicTime? {
  if @sent > 0 and @process is :quiet_since(time) { time + patience } else { none }
}

// Returns when this link next needs attention, even if nothing arrives.
pub fn Link.deadline(self, patience: Duration) -> MonotonicTime? {
  if @process is :starts_at(time) { time } else { @hung_at(patience) }
}
