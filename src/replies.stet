// A helper's reply is checked against the order that it's for, and goes to whoever is waiting.
part of coordinator

// A helper that has been killed may still be heard from, and is ignored.
pub fn Coordinator.on_reply(edit self, helper: HelperId, take reply: Reply) {
  // If a helper answers the search that's next in its queue, the client gets that answer. No other
  // reply gives anyone graves.
  claim if (old self).link(helper) is some(link)
      and link.accepts(reply)
      and link.jobs[0].asker is some(asker) {
    reply.answer is :found(graves)
      and reply.mark.position >= asker.began_at
      and @actions
        == old @actions
          + [:respond(asker.client, :found(Found { position: reply.mark.position, graves }))]
  } else {
    answers_in(@actions) == answers_in(old @actions)
  }

  // Until a rebuild is asked for, nothing that a trial's helper says reaches what's saved or the
  // serving helper.
  claim if helper != old @serving.id and not (old self).is_rebuilding() {
    Journal.append never called
      and identical(@register, old @register)
      and identical(@serving, old @serving)
  }

  // Nothing but a new helper's passing audit changes the rules, and then that helper is serving.
  claim before Journal.append(entry) {
    entry is :adopt_rules(source) and (old self).is_passing_audit(helper, reply, source)
  }

  claim if @register.rules != old @register.rules {
    @serving.id == helper and Journal.append(:adopt_rules(@register.rules)) returned :saved
  }

  claim if @serving.id == helper and helper != old @serving.id {
    (old self).is_passing_audit(helper, reply, @register.rules)
  }

  // One that has tried every saved search takes over, unless the journal can't be written.
  claim if (old @attempt) is some(attempt)
      and (old self).is_passing_audit(helper, reply, attempt.rules)
      and reply.answer is :audited(found)
      and every search, _ in old @register.searches { found.has(search) } {
    Journal.append(:adopt_rules(attempt.rules)) called
      and (Journal.append returned :saved) == (@serving.id == helper)
  }

  // A report is passed on with the position of the helper that made it.
  claim if (old @attempt) is some(attempt)
      and helper == attempt.link.id
      and attempt.link.accepts(reply)
      and reply.answer is :compared(changes) {
    if attempt.stage.is_trial() {
      @last_outcome is some(:tried(tried))
        and tried.changes == changes
        and tried.mark == attempt.link.jobs[0].mark
    } else {
      @last_outcome is some(:switched(switched))
        and switched.changes == changes
        and switched.changes_position == attempt.link.jobs[0].mark.position
    }
  }

  edit link = @link(helper) else return
  job = link.receive(reply, Clock.monotonic()) catch fault {
    return @on_failure(helper, fault.message)
  }

  match take reply.answer {
    :done => {}
    :audited(found) => if helper != @serving.id {
      audit = Audit { mark: reply.mark, found }
      if @is_rebuilding() { @on_audit(audit) } else { @note_trial_misses(audit) }
    }
    :compared(changes) => if helper != @serving.id { @on_compared(changes, reply.mark) }
    :found(graves) => if job.asker is some(asker) {
      @respond(asker.client, :found(Found { position: reply.mark.position, graves }))
    }
  }
}

fn Coordinator.on_compared(edit self, take changes: List<Change>, mark: Mark) {
  claim identical(@register, old @register) and identical(@serving, old @serving)
  claim if (old self).is_trying() {
    @last_outcome is some(:tried(tried)) and tried.mark == mark and tried.changes == changes
  } else {
    @last_outcome is some(:switched(switched))
      and switched.changes == changes
      and switched.changes_position == mark.position
  }

  match @attempt?.stage {
    some(:previewing(preview)) =>
      @leave_trial_open(:tried(Tried { mark, missed: preview.missed, changes }))
    some(:reporting(reporting)) => @end_attempt(:switched(Switched {
      ..reporting.switched,
      changes,
      changes_position: mark.position,
    }))
    else => panic("a report is asked for at a `try`, or after a switch")
  }
}
