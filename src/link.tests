import ./helper { Helper }
import ./samples { grave, put }

fn register_of(count: Int) -> Register {
  var register = Register.new()
  for n in 0..count { register.apply(:correct([put("grave {n}", "Nowak")])) }
  register
}

fn started(register: Register) -> Link {
  var link = Link.new(HelperId(1), register, "", Clock.monotonic())
  expect link.start_if_due(Clock.monotonic())
  link
}

// Has a real helper answer every order, and returns its last reply.
fn work_through(edit link: Link) -> Reply? {
  var helper = Helper.new(), last: Reply? = none
  while link.next_order(Clock.monotonic()) is some(order) {
    reply = helper.obey(order)
    _ = link.receive(reply, Clock.monotonic())
    last = reply
  }

  last
}

test "a snapshot of any size brings a helper to the register's mark" {
  register = register_of(each(0, 1, 5000))
  var link = started(register)
  expect work_through(edit link)?.mark == register.mark() and link.jobs.is_empty()
}

test "a snapshot isn't changed by later edits" {
  var register = register_of(1)
  var link = started(register)
  link.order(:search("Nowak"), register)
  register.apply(:correct([put("grave 0", "Lis")]))
  expect work_through(edit link)?.answer == :found([grave("grave 0", "Nowak")])
}

test "a helper that has missed an edit isn't believed" {
  var register = register_of(1)
  var link = started(register)
  register.apply(:correct([put("grave 0", "Lis")]))
  link.order(:search("Nowak"), register)
  expect work_through(edit link) fails Fault.wrong_mark
  expect link.jobs.size == 1
}

test "a reply that nobody asked for is a fault" {
  var link = started(register_of(0))
  reply = Reply { mark: Mark { position: 0, records: 0 }, answer: :done }
  expect link.receive(reply, Clock.monotonic()) fails Fault.unasked
}

test "only a few orders are out at once, and none before the helper starts" {
  now = Clock.monotonic()
  var link = Link.new(HelperId(1), register_of(20_000), "", now + 1s)
  expect not link.start_if_due(now) and link.next_order(now) is none
  expect link.deadline(1m) == now + 1s
  expect link.start_if_due(now + 1s) and not link.start_if_due(now + 1s)
  for _ in 0..4 { expect link.next_order(now + 1s) is not none }
  expect link.next_order(now + 1s) is none
}

test "hundreds of small corrections may be out at once, but only a few large ones" {
  (edits, expected): (List<Edit>, Int) = each(
    ([put("a", "Nowak")], 256),
    (List.filled(101, put("a", "Nowak")), 4),
    ([:put(Grave { id: "a", surname: "Nowak", details: "x".repeat(33_000) })], 4),
  )

  var register = register_of(0)
  var link = started(register), sent = 0
  for _ in 0..300 {
    register.apply(:correct(edits))
    link.order(:apply(edits), register)
  }

  while link.next_order(Clock.monotonic()) is not none { sent += 1 }
  expect sent == expected
}

test "a helper's time only runs while it owes a reply to an order that's been written" {
  register = register_of(0)
  var link = started(register)
  _ = work_through(edit link)
  expect link.deadline(1m) is none

  later = Clock.monotonic() + 1h
  link.order(:search("Nowak"), register)
  _ = link.next_order(later)
  expect link.silence.hung_at(1m) is none and link.deadline(1m) == later + 50ms
  for time in [later + 1h, later + 2h] { link.on_orders_written(time) }
  expect link.silence.hung_at(1m) == later + 1h + 1m
}
