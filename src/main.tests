import server/scenarios { run_command }

test "a helper replies to each order, with how far it has come" with scenarios {
  scenarios.run(main, autostart: false, () => {
    orders = [
      `{"begin":["w -> v",5]}`,
      `{"load":[{"id":"a","surname":"Nowak","details":"1901"}]}`,
      `{"search":"Novak"}`,
      `{"apply":[{"remove":"a"}]}`,
    ]
    expect run_command("helper", input: orders.join("\n")).stdout.lines() == [
      `{"mark":{"position":5,"records":0},"answer":"done"}`,
      `{"mark":{"position":5,"records":1},"answer":"done"}`,
      `{"mark":{"position":5,"records":1},"answer":{"found":[{"id":"a","surname":"Nowak","details":"1901"}]}}`,
      `{"mark":{"position":6,"records":0},"answer":"done"}`,
    ]
  })
}

test "a helper stops at an order that was cut short" with scenarios {
  scenarios.run(main, autostart: false, () => {
    ran = run_command("helper", input: `{"apply":[{"remove":"a"}`)
    expect ran.exit_code == 1 and ran.stdout == ""
  })
}
