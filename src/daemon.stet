// The event loop, which joins the coordinator to the socket, the journal and the helper processes.
import children
import exec
import io
import json
import sockets
import streams
import system
import tasks
import ./clients { Clients }
import ./coordinator { Action, Coordinator }
import ./helper { Reply }
import ./journal { Journal }
import ./link { HelperId }

// How long the daemon listens to its helpers alone, before it kills one for being silent.
const last_chance = 20ms

type Daemon {
  coordinator: Coordinator,
  clients: Clients,
  helpers: children.Children<HelperId>,
  output: Map<HelperId, streams.LineReader> = Map(),
  // When the loop last began to wait. If a deadline had passed, it has since read from each helper
  // that had written by then.
  listened_at: MonotonicTime,
}

// Serves until a signal asks it to stop.
pub fn run(socket: Path, folder: Path, patience: Duration) {
  io.make_private_folders(folder)

  // The journal's lock comes first, so that a second daemon never touches the socket.
  var (files, register) = journal.open(folder)
  Log.line("serving {register.graves.size} graves at position {register.position}")
  var daemon = Daemon {
    clients: Clients.listen(socket),
    coordinator: Coordinator.new(take register, patience),
    // A helper is sent at most 256 orders ahead of its replies, and just a few bulky ones (see
    // link.stet). That bounds what's queued here.
    helpers: children.Children<HelperId>.new(system.no_limit),
    listened_at: Clock.monotonic(),
  }

  with Journal = edit files {
    _ = sockets.until_signal([:int, :term, :hup], 15s, () => {
      while not tasks.is_canceled() { daemon.run_round() }
      daemon.helpers.stop_all()
    })
  }
}

fn Daemon.run_round(edit self) {
  for action in take @coordinator.take_actions(@listened_at) { @perform(action) }
  @listen()
  if tasks.is_canceled() { return }

  while @helpers.next() is some(event) { @on_helper_event(event) }

  // Only so much passes to and from a helper in a round. With more requests than one, a crowd of
  // clients could queue orders faster than that, and searches would wait longer and longer.
  if @clients.take_request() is some((client, request)) { @coordinator.on_request(client, request) }
}

// Waits for a client, a helper or the coordinator's deadline. Orders are only written to the
// helpers, and their output is only read, during such a wait.
fn Daemon.listen(edit self) {
  // This is read before the wait, so that time which the daemon loses afterward counts against no
  // helper.
  @listened_at = Clock.monotonic()
  time_left = @coordinator.deadline().map(time => max(time - @listened_at, 0s)) else forever
  if time_left > 0s { return @wait(time_left) }

  // A helper's clock may be due to start or to run out (see silence.stet). Only a wait that follows
  // a fresh look is sure to write the orders, and the clock mustn't start until they're written. It
  // has to start before the helpers' output is handled, since that stops it again.
  @look_afresh()
  @wait(0s)
  @coordinator.on_orders_written()
}

fn Daemon.wait(edit self, time: Duration) {
  tasks.cancel_when_with(edit @helpers, () => @clients.wait(time), (edit all) => all.wait())
}

// A wait that ends at once may go by what the runtime last learned of the pipes, and miss a reply,
// or room for an order.
fn Daemon.look_afresh(edit self) {
  _ = tasks.sleep(1ms)  // The runtime asks the system again whenever it has nothing to run.
  if @coordinator.has_overdue_helper(@listened_at) {
    tasks.limit_waits(last_chance, () => @helpers.wait())
  }
}

fn Daemon.perform(edit self, action: Action) {
  match action {
    :respond(client, response) => @clients.respond(client, response)
    :start(helper) => @start(helper)
    // A helper that takes no more input is about to be reported as exited or hung.
    :send(helper, order) => _ = @helpers.send(helper, "{json.encode(order)}\n")
    :kill(helper) => @helpers.stop(helper)
  }
}

fn Daemon.start(edit self, helper: HelperId) {
  options = exec.Start {
    input: :pipe,
    output: :pipe,
    error: :inherit,
    group: :new_group,  // The terminal's Ctrl-C is for the daemon alone.
    input_permit: exec.any_input(),
  }

  // This runs the daemon's own code, even if its file has since been replaced by an upgrade.
  if not @helpers.add(helper, exec.start("/proc/self/exe helper", options)) {
    panic("each helper is started once")
  }

  @output[helper] = streams.LineReader.new(system.no_limit)
  if @helpers.child(helper) is some(child) {
    Log.line("helper {Int(helper)} is process {Exec.pid(child)}")
  }
}

fn Daemon.on_helper_event(edit self, take event: children.Event<HelperId>) {
  match take event {
    :output(helper, bytes) => @read_replies(helper, bytes) catch e {
      @coordinator.on_failure(helper, "sent a reply that can't be read: {e}")
    }
    :exited(helper, result) => {
      _ = @output.swap_remove(helper)
      @coordinator.on_failure(helper, describe(result.status))
    }
    :error(_, _) | :writable(_) => {}
  }
}

fn Daemon.read_replies(edit self, helper: HelperId, take bytes: List<u8>) {
  @coordinator.on_output(helper)
  edit lines = @output[helper]
  while lines.next_from_buffer(edit bytes, false) {
    @coordinator.on_reply(helper, json.decode<Reply>(lines.line()))
  }
}

fn describe(status: exec.ExitStatus) -> Text {
  match status {
    :exited(code) => "exited with code {code}"
    :killed(signal) => "was killed by signal {signal}"
    :not_runnable => "couldn't be started"
    :failed(cause) => "couldn't be started: {cause}"
    :timed_out | :needs_terminal | :too_large | :canceled => "was stopped"
  }
}
