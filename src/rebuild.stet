// A rebuild, from the snapshot to the switch. The new helper is sent the snapshot, each edit as
// it's made, and an audit. Audits are repeated until one shows the journal as it is at that moment.
part of coordinator

// Under a steady stream of corrections, every audit would be outdated when it came back. So writes
// wait for each audit after the first, but only this long, in case the new helper is slow or stuck.
const max_hold = 1s

type Rebuild { client: ClientId, rules: Text, link: Link, holds_until: MonotonicTime? = none }

fn Coordinator.begin_rebuild(edit self, client: ClientId, source: Str) {
  if @rebuild is not none {
    return @respond(client, problem(:busy, "a rebuild is under way"))
  }

  _ = rules.parse(source) catch e { return @respond(client, problem(:invalid, "{e}")) }

  var link = @new_link(source, 0s)
  link.order(:audit(@register.searches.keys()), @register)
  @rebuild = Rebuild { client, rules: source, link }
}

fn Coordinator.cancel_rebuild(edit self, client: ClientId) {
  if @rebuild is none {
    return @respond(client, problem(:not_found, "no rebuild is under way"))
  }

  @end_rebuild(problem(:canceled, "the rebuild was canceled, so the old helper stays"))
  @respond(client, :canceled)
}

fn Coordinator.on_audit(edit self, audit: Audit) {
  edit rebuild = @rebuild else panic("only a rebuild has a second helper")
  match gate.judge(@register, audit) {
    :outdated => {
      rebuild.link.order(:audit(@register.searches.keys()), @register)
      rebuild.holds_until = Clock.monotonic() + max_hold
    }
    :refuse => @end_rebuild(:refused(Refused { missed: gate.misses(@register, audit) }))
    :take_over => @switch_over(audit)
  }
}

// The rules are journaled first, so that a restart never goes back on a switch that anyone has
// seen.
fn Coordinator.switch_over(edit self, audit: Audit) {
  source = @rebuild?.rules else panic("only a rebuild switches")
  response = @commit(:adopt_rules(source))
  if response is not :saved(_) { return @end_rebuild(response) }

  edit rebuild = @rebuild else panic("only a rebuild switches")
  swap(edit @serving, edit rebuild.link)
  for (order, asker) in rebuild.link.take_searches() { @serving.order(order, @register, asker) }
  Log.line("helper {Int(@serving.id)} took over at position {audit.mark.position}")
  @end_rebuild(:switched(Switched { mark: audit.mark, missed: gate.misses(@register, audit) }))
}

// Kills whichever helper isn't serving.
fn Coordinator.end_rebuild(edit self, take outcome: Response) {
  rebuild = @rebuild.take() else panic("only a rebuild that has begun can end")
  @actions.push(:kill(rebuild.link.id))
  @respond(rebuild.client, outcome)
}

// Makes the writes that were held, in order, once the audit is over or has had its time.
fn Coordinator.release_writes(edit self, now: MonotonicTime) {
  if edit @rebuild is some(rebuild) and rebuild.holds_until is some(time) {
    if now < time { return }
    rebuild.holds_until = none
  }

  for (client, entry) in replace(edit @held, []) { @write(client, entry) }
}
