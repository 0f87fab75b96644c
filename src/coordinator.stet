// Every decision that the daemon makes. It's told of requests and of what helpers do, writes the
// journal, and lists the actions to take. It knows nothing of sockets or processes.
//
// This file has its state, and the claims that hold of all its parts. Here and in the parts, claims
// give a limit such as 448 or 16 as a bare number, and the code uses a named constant. That's on
// purpose: the numbers are promised to users, so a changed constant has to fail a proof.
part requests, writes, replies, restarts, timers, attempt, rebuild, trial, freshness

import system
import ./changes { Change }
import ./gate { Audit }
import ./graves { Expectation, Id, Mark, Miss, Name, after_edits, counted_edits }
import ./helper { Helper, Order, OtherRules, Reply }
import ./journal { Journal }
import ./link { Asker, ClientId, HelperId, Link }
import ./protocol {
  Found, Problem, Refused, Request, Response, RulesText, Saved, Status, Switched, Tried,
  max_waiting_searches, max_waiting_trial_searches, problem,
}
import ./register { Entry, Register }
import ./rules

pub type Action =
  | respond(ClientId, Response)
  | start(HelperId)
  | send(HelperId, Order)
  | kill(HelperId)

pub type Coordinator {
  register: Register,
  // How long a helper that owes a reply may be silent before it counts as hung.
  patience: Duration,
  // The helper that searches go to. It's sent every edit, so it answers each search after the edits
  // that came before it.
  serving: Link,
  attempt: Attempt? = none,
  last_outcome: Response? = none,
  // Writes that wait for an audit. They haven't been journaled or acknowledged.
  held: List<(ClientId, Entry)> = [],
  helper_count: Int = 1,
  actions: List<Action> = [],
}
  // The serving helper has been given the rules in force, and every edit in the journal.
  claim @serving.rules == @register.rules and @serving.edits == @register.edits
  // So has a new helper, with its own rules.
  claim if @attempt is some(attempt) and attempt.stage is not :reporting(_) {
    attempt.link.rules == attempt.rules and attempt.link.edits == @register.edits
  }
  // After a switch, whichever helper owes the report has the rules from before it, and the
  // journal's edits up to some point. Its last order is to compare those rules with the ones in
  // force.
  claim if @attempt is some(attempt) and attempt.stage is :reporting(reporting) {
    attempt.link.rules == reporting.old_rules
      and attempt.link.edits.is_prefix_of(@register.edits)
      and attempt.link.orders.last() is some(:compare(:new_rules(new_rules), _))
      and new_rules == @register.rules
      and attempt.rules == @register.rules
  }
  // Only the serving helper has ordinary searches to answer, and only a trial's has any others.
  claim if @attempt is some(attempt) {
    attempt.link.ordinary_searches == 0
      and (attempt.stage.is_trial() or attempt.link.askers().is_empty())
  }
  // Ordinary searches never take the last 64 connections, and trial searches take 16 at most.
  claim @serving.ordinary_searches <= protocol.max_connections - 64
  claim @waiting_trial_searches() <= 16
  // So all the searches together leave 48.
  claim @serving.askers().size
      + (if @attempt is some(trial) { trial.link.askers().size } else { 0 })
    <= protocol.max_connections - 48
  // A reply can't be taken for another helper's.
  claim Int(@serving.id) <= @helper_count
  claim if @attempt is some(attempt) {
    attempt.link.id != @serving.id and Int(attempt.link.id) <= @helper_count
  }
  claim every write in @held { write.1 is not :adopt_rules(_) }
  claim @last_outcome is not some(:found(_) | :saved(_))
  // No search is dropped, at a switch, a restart or any other time.
  claim every method except [link, take_actions] {
    (old @actions).is_prefix_of(@actions) and keeps_searches(old @serving, @serving, @actions)
  }
  // Nor is a trial search, however its trial ends.
  claim every method except [link, take_actions] {
    keeps_trial_searches(old @attempt, @attempt, @serving, @actions)
  }
  // A trial never goes live unasked.
  claim every method except [link, on_request, begin_rebuild] {
    (old self).is_rebuilding() or not @is_rebuilding()
  }
  // Graves are sent to a client only for `show`, or from a helper's reply.
  claim every method except [link, respond, on_request, on_reply, take_actions] {
    answers_in(@actions) == answers_in(old @actions)
  }
  // Only `write_now` tells a client that its write is saved.
  claim every method except [
    link,
    respond,
    write_now,
    write,
    release_writes,
    on_request,
    take_actions,
  ] {
    acknowledgments_in(@actions) == acknowledgments_in(old @actions)
  }
  // No edit is ever forgotten.
  claim every method except [link] { (old @register.edits).is_prefix_of(@register.edits) }
  // Only a reply can change the rules, in memory or for a restart. `on_reply` says which.
  claim every method except [link, on_reply, on_audit, switch_over] {
    @register.rules == old @register.rules
  }
  claim every method except [link, on_reply, on_audit, switch_over] {
    before Journal.append(entry) { entry is not :adopt_rules(_) }
  }
  // However a hold ends, its writes keep their places, and no other is journaled ahead of them.
  claim every pub method except [take_actions] { (old @held).is_prefix_of(@held) }
  claim every pub method except [take_actions] {
    before Journal.append(entry) { entry is :adopt_rules(_) or (old @held).is_empty() }
  }

pub fn Coordinator.new(take register: Register, patience: Duration) -> Coordinator {
  serving = Link.new(HelperId(1), register, register.rules, Clock.monotonic())
  Coordinator { register, patience, serving }
}

fn Coordinator.respond(edit self, client: ClientId, take response: Response) {
  @actions.push(:respond(client, response))
}

fn Coordinator.link(self, helper: HelperId) -> edit Link? {
  if helper == @serving.id { return @serving }
  if edit @attempt is some(attempt) and helper == attempt.link.id { attempt.link } else { none }
}

fn Coordinator.new_link(edit self, source: Str, delay: Duration) -> Link {
  @helper_count += 1
  Link.new(HelperId(@helper_count), @register, source, Clock.monotonic() + delay)
}

fn Coordinator.helpers(self) -> List<HelperId> {
  if @attempt is some(attempt) { [@serving.id, attempt.link.id] } else { [@serving.id] }
}

// Does whatever has come due, and returns all the actions since the last call, in order. What the
// helpers wrote after `listened_at` may not have been read yet, so their silence counts until then.
pub fn Coordinator.take_actions(edit self, listened_at: MonotonicTime) -> List<Action> {
  claim (old @actions).is_prefix_of(result) and @actions.is_empty()
  claim answers_in(result) == answers_in(old @actions)
  claim keeps_searches(old @serving, @serving, result)
  claim keeps_trial_searches(old @attempt, @attempt, @serving, result)

  // Nobody is told that a write is saved unless it was theirs, and has just been committed.
  claim every action in result[old @actions.size..] {
    if action is :respond(client, :saved(_)) {
      any write in old @held {
        write.0 == client and Coordinator.commit(_, write.1) returned :saved(_)
      }
    }
  }

  // The held writes are made in order, and all of them unless the hold is still on.
  claim before Coordinator.write_now(_, client, entry) {
    (old @held).get(Coordinator.write_now.calls.size) == (client, entry)
  }

  claim if @held_until() is none {
    Coordinator.write_now.calls.size == old @held.size and @held.is_empty()
  } else {
    Coordinator.write_now never called and @held == old @held
  }

  @fail_hung_helpers(listened_at)
  @release_writes(Clock.monotonic())
  orders = @take_orders(Clock.monotonic())  // Those writes may have been slow.
  replace(edit @actions, []) + orders
}

fn Coordinator.take_orders(edit self, now: MonotonicTime) -> List<Action> {
  claim every action in result { action is :start(_) | :send(_, _) }
  claim @actions == old @actions and @held == old @held and @held_until() == (old self).held_until()

  var actions = orders_for(edit @serving, now)
  if edit @attempt is some(attempt) { actions.append(orders_for(edit attempt.link, now)) }
  actions
}

// Starts the helper if that's due, and sends it what it's ready for.
fn orders_for(edit link: Link, now: MonotonicTime) -> List<Action> {
  claim every action in result { action is :start(_) | :send(_, _) }

  var actions = List<Action>()
  if link.start_if_due(now) { actions.push(:start(link.id)) }
  while link.next_order(now) is some(order) { actions.push(:send(link.id, order)) }
  actions
}
