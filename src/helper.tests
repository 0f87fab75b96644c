// The helper's own process, given its orders by hand.
import server/scenarios { run_command }
import ./main

test "a helper replies to each order, with how far it has come" with scenarios {
  scenarios.run(main.main, autostart: false, () => {
    orders = [
      `{"begin":["w -> v",5]}`,
      `{"load":[{"id":"a","surname":"Nowak","details":"1901"}]}`,
      `{"search":"Novak"}`,
      `{"apply":[{"remove":"a"}]}`,
    ]
    expect run_command("helper", input: orders.join("\n")).stdout.lines() == [
      `{"mark":{"position":5,"records":0},"answer":"done"}`,
      `{"mark":{"position":5,"records":1},"answer":"done"}`,
      `{"mark":{"position":5,"records":1},"answer":{"found":[{"id":"a","surname":"Nowak","details":"1901"}]}}`,
      `{"mark":{"position":6,"records":0},"answer":"done"}`,
    ]
  })
}

test "a helper stops at an order that was cut short" with scenarios {
  scenarios.run(main.main, autostart: false, () => {
    ran = run_command("helper", input: `{"apply":[{"remove":"a"}`)
    expect ran.exit_code == 1 and ran.stdout == " "  // It waited for the rest, and gave no reply.
  })
}
