// The event loop, beside a second daemon, with helpers that misbehave, and while it's suspended.
import error
import io
import json
import sim
import tasks
import server/scenarios { main_host, run_command }
import ./helper { Helper, Order }
import ./machine {
  find_nowak, found, load_sample, nowak_found, output, put_nowak, talk, with_daemon, with_helpers,
}
import ./main

test "a second daemon leaves the first one alone" with scenarios {
  with_daemon(() => {
    expect run_command("serve").exit_code == 1
    expect talk([put_nowak, find_nowak]).last() == nowak_found
  })
}

// Runs a real helper, whose replies pass through `tamper`. If that fails, the helper dies.
fn fake_helper(tamper: fn(Order, Text) -> Text fails error.Error) -> u8 {
  var helper = Helper.new()
  io.each_stdin_line(input => {
    order = json.decode<Order>(input)
    io.write_stdout("{tamper(order, json.encode(helper.obey(order)))}\n")
  }) catch _ {
    return 1
  }

  0
}

// A helper that works until it's given rules, and from then on replies with `line`.
fn helper_that_breaks(line: Str) -> u8 {
  var is_broken = false
  fake_helper((order, reply) => {
    if order is :begin(rules, _) { is_broken = rules != "" }
    if is_broken { line } else { reply }
  })
}

test "a new helper that talks nonsense costs only its rebuild" with scenarios {
  line: Str = each("nonsense", `{"mark":{"position":1,"records":0},"answer":{"compared":[]}}`)
  with_helpers(
    () => helper_that_breaks(line),
    () => {
      responses = talk([put_nowak, `{"op":"rebuild","rules":"w -> v"}`, find_nowak])
      expect responses[1].starts_with(`{"reply":"error","code":"unavailable"`)
        and responses[1].contains("the new helper sent")
      expect responses[2] == nowak_found
    },
  )
}

fn helper_that_never_reports() -> u8 {
  fake_helper((order, reply) => {
    if order is :compare(_, _) { fail error.other("it dies here") }
    reply
  })
}

test "if no helper can make the report, the switch stands and another may begin" with scenarios {
  with_helpers(helper_that_never_reports, () => {
    load_sample()
    for _ in 0..2 {
      expect output("rebuild polish.rules").lines() == [
        "switched: position 6, records 6",
        "the old helper failed before it could list what changed",
      ]
      expect talk([`{"op":"report"}`])
        == [`{"reply":"switched","mark":{"position":6,"records":6},"missed":[]}`]
      expect found("search Kowalski") == "A-1 A-2 B-7"
    }
  })
}

// Suspends the daemon just before it reads the clock, or just after. `chances` counts those down.
shared type SuspendingClock { chances: Int }

SuspendingClock is Clock {
  forward now, monotonic_micros

  fn monotonic(edit self) -> MonotonicTime {
    if @chances == 0 { sim.block_core(1.2s) }
    now = Clock.monotonic()
    if @chances == 1 { sim.block_core(1.2s) }
    @chances -= 2
    now
  }
}

// It takes most of the daemon's patience over each order, so it has no time to spare.
fn slow_helper() -> u8 {
  fake_helper((_, reply) => {
    _ = tasks.sleep(950ms)
    reply
  })
}

test "wherever the daemon is suspended, no healthy helper is killed" with scenarios {
  chances = each(0..500)  // That's more than the scene has.
  scenarios.run(
    () => with Clock = SuspendingClock { chances } { main.main() },
    autostart: false,
    other_programs: _ => slow_helper(),
    () => {
      main_host().start_service("serve --patience 1s")
      find_novak = `{"op":"search","name":"Novak","trial":true}`
      responses = talk([`{"op":"try","rules":"w -> v"}`, put_nowak, find_nowak, find_novak])
      expect responses[2..] == [nowak_found, nowak_found]
      expect not scenarios.server_log(0).any(line => line.contains("didn't reply"))
    },
  )
}
