// A write is a correction, or saving or forgetting a search. It's journaled, put into effect and
// passed on to the helpers, at once unless it's held for a rebuild's audit.
part of coordinator

fn Coordinator.write(edit self, client: ClientId, entry: Entry) {
  proved require entry is not :adopt_rules(_)
  claim if not (old @held).is_empty() { @held == old @held + [(client, entry)] }

  // A write doesn't wait for the serving helper: unless an audit holds it, it's answered at once.
  claim if (old self).held_until() is none and (old @held).is_empty() {
    @actions.size == old @actions.size + 1
      and @actions.last() is some(:respond(told, _))
      and told == client
  }

  // A hold can end some time before its writes are released, and no write may overtake them.
  if @held_until() is not none or not @held.is_empty() { return @held.push((client, entry)) }
  @write_now(client, entry)
}

fn Coordinator.held_until(self) -> MonotonicTime? {
  some(:going_live(auditing) | :catching_up(auditing)) = @attempt?.stage else return none
  auditing.held_until
}

// Makes the writes that were held, in order, once the audit is over or has had its time.
fn Coordinator.release_writes(edit self, now: MonotonicTime) {
  claim if (old self).held_until() is some(time) and now < time {
    Coordinator.write_now never called and identical(self, old self)
  } else {
    Coordinator.write_now.calls.size == old @held.size
      and @held.is_empty()
      and @held_until() is none
  }

  claim every action in @actions[old @actions.size..] {
    if action is :respond(client, :saved(_)) {
      any write in old @held {
        write.0 == client and Coordinator.commit(_, write.1) returned :saved(_)
      }
    }
  }

  if edit @attempt is some(attempt)
      and edit attempt.stage is :going_live(auditing) | :catching_up(auditing) {
    if auditing.held_until is some(time) and now < time { return }
    auditing.held_until = none
  }

  for (client, entry) in replace(edit @held, []) {
    invariant @held_until() is none

    @write_now(client, entry)
  }
}

fn Coordinator.write_now(edit self, client: ClientId, entry: Entry) {
  proved require entry is not :adopt_rules(_)
  claim if last Coordinator.commit(_, entry) returned response and response is :saved(_) {
    acknowledgments_in(@actions) == acknowledgments_in(old @actions) + [:respond(client, response)]
  } else {
    acknowledgments_in(@actions) == acknowledgments_in(old @actions)
  }

  response = @commit(entry)
  @respond(client, response)
}

// Makes a client's write, and passes its edits on to the helpers.
fn Coordinator.commit(edit self, entry: Entry) -> Response {
  proved require entry is not :adopt_rules(_)

  // Nothing is acknowledged unless the journal has it, and what's refused isn't put into effect.
  claim (result is :saved(_)) == (Journal.append returned :saved)
  claim result is :saved(_) or identical(self, old self)
  claim Journal.append.calls.size == if (old @register).objection(entry) is none { 1 } else { 0 }
  claim @held_until() == (old self).held_until()

  // The journal is given the write just as it was sent, but for its unchanged puts.
  claim before Journal.append(written) {
    if entry is :correct(sent) {
      written is :correct(edits) and edits == counted_edits(old @register.edits, sent)
    } else {
      written == entry
    }
  }

  // The reply says how things stand, and accounts for each put and removal that was sent.
  claim if result is :saved(saved) {
    saved.position == @register.position
      and saved.records == @register.graves.size
      and saved.position + saved.unchanged
        == old @register.position + if entry is :correct(sent) { sent.size } else { 0 }
  }

  // A correction that's acknowledged leaves each grave as if all of it had been made.
  claim if result is :saved(_) and entry is :correct(sent) {
    every id: Id {
      @register.graves.get(id)?.value == after_edits(none, id, old @register.edits + sent)
    }
  }

  // Its edits, if it has any, are queued for the serving helper, behind all it had before.
  claim if result is :saved(_) and entry is :correct(sent) {
    edits = counted_edits(old @register.edits, sent)
    @register.edits == old @register.edits + edits
      and if not edits.is_empty() {
        @serving.jobs.size == old @serving.jobs.size + 1
          and @serving.jobs[old @serving.jobs.size].order is :apply(queued)
          and queued == edits
      }
  }

  if @register.objection(entry) is some(reason) { return problem(:not_found, reason) }
  (needed, unchanged) = @register.without_unchanged(entry)

  // A correction with no edits left still goes to the journal, which writes nothing but checks its
  // files. Its `saved` promises that the graves will outlast a restart, like any other.
  record(edit @register, needed) catch refusal { return :error(refusal) }
  if needed is :correct(edits) and not edits.is_empty() {
    @serving.order(:apply(edits), @register)
    if edit @attempt is some(attempt) and attempt.stage is not :reporting(_) {
      attempt.link.order(:apply(edits), @register)
    }
  }

  :saved(Saved { position: @register.position, records: @register.graves.size, unchanged })
}

// The one way that the register changes: first the journal, and then memory.
fn record(edit register: Register, entry: Entry) {
  claim succeeds == (Journal.append(entry) returned :saved)
  claim succeeds or identical(register, old register)
  claim Journal.append.calls.size == 1
  claim register.rules
    == if succeeds and entry is :adopt_rules(source) { source } else { old register.rules }

  claim if succeeds {
    register.edits == old register.edits + if entry is :correct(edits) { edits } else { [] }
  }

  match Journal.append(entry) {
    :saved => register.apply(entry)
    :failed => fail Problem { code: :unavailable, message: "the journal can't be written" }
    :unknown | :timed_out | :canceled | :malformed => {
      fail Problem {
        code: :outcome_unknown,
        message: "the journal may or may not have been written",
      }
    }
  }
}
