// A coordinator with real helpers in memory, each of which only works when a test lets it.
import tasks
import ./coordinator { Coordinator }
import ./graves { Edit, Expectation, Id, Name, SavedSearch }
import ./helper { Answer, Helper, Order }
import ./journal { Journal }
import ./link { ClientId, HelperId }
import ./protocol { Code, Correct, NewRules, Request, Response, Search }
import ./register { Entry, Register }
import ./samples { put }

pub type Appended = saved | failed | unknown

// `in_doubt` is an entry whose outcome was unknown, which a restart may or may not replay.
pub shared type FakeJournal {
  pub entries: List<Entry> = [],
  pub in_doubt: Entry? = none,
  pub outcome: Appended = :saved,
}

pub FakeJournal is Journal {
  fn append(edit self, entry: Entry) -> Journal.append {
    match @outcome {
      :saved => {
        @entries.push(entry)
        @in_doubt = none
        :saved
      }
      :unknown => {
        @in_doubt = entry
        :unknown
      }
      :failed => :failed
    }
  }
}

pub data Child { helper: Helper, input: Deque<Order> = Deque() }

pub data Bench {
  coordinator: Coordinator,
  children: Map<Int, Child> = Map(),
  // Each request comes from a client of its own, whose id is its place here.
  responses: List<Response?> = [],
  is_mid_round: Bool = false,
}

pub fn Bench.new(take register: Register = Register.new()) -> Bench {
  var bench = Bench { coordinator: Coordinator.new(register, patience: 1m) }
  bench.act()
  bench
}

// Helper 1 serves, with no rules, and has the grave a of a Nowak.
pub fn Bench.with_nowak() -> Bench {
  var bench = Bench.new()
  _ = bench.correct([put("a", "Nowak")])
  bench.settle()
  bench
}

// Starts a new daemon on these entries. Requests that were open are never answered.
pub fn Bench.restart(edit self, entries: [Entry]) {
  var register = Register.new()
  for entry in entries { register.apply(entry) }
  self = Bench { ..Bench.new(register), responses: @responses }
}

// The daemon may take several replies and a request before it acts. From here until `end_round`,
// the bench takes any number of both. Otherwise it acts after each one.
pub fn Bench.begin_round(edit self) { @is_mid_round = true }

pub fn Bench.end_round(edit self) {
  @is_mid_round = false
  @act()
}

fn Bench.act(edit self) {
  if @is_mid_round { return }
  for action in @coordinator.take_actions(Clock.monotonic()) {
    match action {
      :respond(client, response) => {
        expect @responses[Int(client)] is none  // No request is answered twice.
        @responses[Int(client)] = response
      }
      :start(id) => @children[Int(id)] = Child { helper: Helper.new() }
      :send(id, order) => @children[Int(id)].input.push_back(order)
      :kill(id) => @children.swap_remove(Int(id))
    }
  }

  @coordinator.on_orders_written()
}

// Returns the request's place in `responses`.
pub fn Bench.ask(edit self, request: Request) -> Int {
  @responses.push(none)
  @coordinator.on_request(ClientId(@responses.size - 1), request)
  @act()
  @responses.size - 1
}

pub fn Bench.correct(edit self, edits: List<Edit>) -> Int { @ask(:correct(Correct { edits })) }
pub fn Bench.search(edit self, name: Name) -> Int { @ask(:search(Search { name })) }
pub fn Bench.rebuild(edit self, rules: Str) -> Int { @ask(:rebuild(NewRules { rules })) }
pub fn Bench.try_rules(edit self, rules: Str) -> Int { @ask(:try_rules(NewRules { rules })) }

pub fn Bench.search_trial(edit self, name: Name) -> Int {
  @ask(:search(Search { name, trial: true }))
}

pub fn Bench.save_search(edit self, name: Name, grave: Id, required: Bool) -> Int {
  @ask(:save_search(Expectation { search: SavedSearch { name, grave }, required }))
}

// Lets a helper answer one order, and returns whether it had one. A broken helper gives the
// answer `instead`, with the right mark.
pub fn Bench.step(edit self, id: Int, instead: Answer? = none) -> Bool {
  edit child = @children.get(id) else return false
  order = child.input.pop_front() else return false
  var reply = child.helper.obey(order) catch e { panic("the helper refused an order: {e}") }
  if instead is some(answer) { reply.answer = answer }
  @coordinator.on_reply(HelperId(id), reply)
  @act()
  true
}

pub fn Bench.drain(edit self, id: Int) {
  while @step(id) {}
}

pub fn Bench.settle(edit self) {
  while @children.keys().any(id => @step(id)) {}
}

pub fn Bench.crash(edit self, id: Int) {
  @coordinator.on_failure(HelperId(id), "crashed")
  @act()
}

pub fn Bench.wait(edit self, time: Duration) {
  _ = tasks.sleep(time)
  @act()
}

pub type Failure = crash | hang | wrong_reply

// The helper has to owe a reply, and `wrong_answer` mustn't fit its order.
pub fn Bench.fail_helper(edit self, id: Int, failure: Failure, wrong_answer: Answer) {
  match failure {
    :crash => @crash(id)
    :hang => @wait(1m)
    :wrong_reply => expect @step(id, instead: wrong_answer)
  }
}

// Returns the ids that a search found, or none if it hasn't been answered with any list.
pub fn Bench.found(self, request: Int) -> Text? {
  some(:found(found)) = @responses[request] else return none
  found.graves.map(grave => grave.id[..]).join(" ")
}

// Returns the code of the error that a request got, if it got one.
pub fn Bench.error(self, request: Int) -> Code? { code_of(try @responses[request]) }

pub fn code_of(response: Response) -> Code? {
  if response is :error(problem) { problem.code } else { none }
}
