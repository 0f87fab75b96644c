// The very lines that pass on the socket.
import json
import server/scenarios
import ./machine { correction, find_nowak, nowak_found, put_nowak, talk, with_daemon, with_sample }
import ./samples { put }

test "requests that are sent together are answered in order" with scenarios {
  with_daemon(() => {
    expect talk([find_nowak, put_nowak, find_nowak, `{"op":"show","id":"a"}`]) == [
      `{"reply":"found","position":0,"graves":[]}`,
      `{"reply":"saved","position":1,"records":1}`,
      nowak_found,
      nowak_found,
    ]
  })
}

test "a bad request gets an error, and the connection carries on" with scenarios {
  with_daemon(() => {
    bad: Str = each("", "nonsense", `{"op":"dig"}`, `{"op":"search","name":" "}`, `{"op":"search"}`)
    [refusal, saved] = talk([bad, put_nowak]) else panic("each request has a response")
    expect refusal.starts_with(`{"reply":"error","code":"invalid"`)
    expect saved.starts_with(`{"reply":"saved"`)
  })
}

test "a put is compared with its grave as the edits before it leave it" with scenarios {
  with_sample(() => {
    respellings = ["Lis", "Lis", "Lisek", "Lis"].map(surname => put("E-1", surname))
    expect talk([
      correction(respellings + [:remove("C-3"), put("C-3", "Nowak", "Piotr, 1902-1939")]),
      correction([put("A-1", "Kowalski", "Jan, 1851-1919"), :remove("Z-9")]),
    ])
      == [
        `{"reply":"saved","position":11,"records":7,"unchanged":1}`,
        `{"reply":"error","code":"not_found","message":"there's no grave Z-9"}`,
      ]
  })
}

test "a miss has its grave's surname unless that's gone, and a saved search has none"
    with scenarios {
  with_daemon(() => {
    search = `"search":{"name":"Lis","grave":"a"},"required":true`
    rebuild = `{"op":"rebuild","rules":""}`
    remove = `{"op":"correct","edits":[{"remove":"a"}]}`
    save = `{"op":"save_search",` + search + "}"
    responses = talk([put_nowak, save, rebuild, `{"op":"status"}`, remove, rebuild])
    expect responses[2] == `{"reply":"refused","missed":[{` + search + `,"surname":"Nowak"}]}`
    expect responses[3].ends_with(`"saved_searches":[{` + search + "}]}")
    expect responses[5] == `{"reply":"refused","missed":[{` + search + "}]}"
  })
}

test "a trial is opened, searched and read back on the socket" with scenarios {
  with_daemon(() => {
    expect talk([
      `{"op":"try","rules":"w -> v"}`,
      put_nowak,
      `{"op":"search","name":"Novak","trial":true}`,
      `{"op":"search","name":"Novak","trial":false}`,
      `{"op":"rules","trial":true}`,
      `{"op":"rules"}`,
      `{"op":"status"}`,
    ])
      == [
        `{"reply":"tried","mark":{"position":0,"records":0},"missed":[],"changes":[]}`,
        `{"reply":"saved","position":1,"records":1}`,
        nowak_found,
        `{"reply":"found","position":1,"graves":[]}`,
        `{"reply":"rules","rules":"w -> v"}`,
        `{"reply":"rules","rules":""}`,
        `{"reply":"status","position":1,"records":1,"is_rebuilding":false,"is_trying":true,"saved_searches":[]}`,
      ]
  })
}

test "the command sends an ordinary search as it did before there were trials" {
  expect json.encode(Request.search(Search { name: "NOWAK" })) == find_nowak
}
