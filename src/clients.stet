// The connections on the socket. A client's next request is read only once the last has been
// answered, so responses come in order, and one that floods or stalls holds up nobody else.
import conns
import json
import net
import streams
import tasks
import ./link { ClientId }
import ./protocol { Request, Response, max_connections, max_request_bytes, problem }

const limits = conns.Limits {
  max_unsent_bytes: 64 << 10,
  max_connections,
  // A client that waits for a rebuild is idle for as long as that takes.
  idle_timeout: forever,
  write_timeout: 1m,
}

// `reading` needs more bytes, and `ready` may have a whole request among those that have come.
// `sending` has a response that's waiting for room.
type Stage = reading | ready | waiting | sending(Text)

type Client {
  stage: Stage = :reading,
  lines: streams.LineReader,
  received: List<u8> = [],
  has_ended: Bool = false,
}

pub type Clients {
  listener: net.Conn,
  connections: conns.Conns<ClientId>,
  clients: Map<ClientId, Client> = Map(),
  // Those who are `ready`, in the order of their turns. Some may have gone since.
  turns: Deque<ClientId> = Deque(),
  count: Int = 0,
}

pub fn Clients.listen(socket: Path) -> Clients {
  Clients { listener: net.listen_at(socket), connections: conns.Conns<ClientId>.new(limits) }
}

// Waits for something to happen on the socket, unless there are requests left to take.
pub fn Clients.wait(edit self, time: Duration) {
  tasks.limit_waits(if @turns.is_empty() { time } else { 0s }, () => {
    @connections.wait_and_accept([@listener.id()])
  })
}

// Returns the request of the client whose turn it is.
pub fn Clients.take_request(edit self) -> (ClientId, Request)? {
  while @connections.next() is some(event) { @handle(take event) }

  while @turns.pop_front() is some(id) {
    if @clients.has(id) and @next_request(id) is some(request) { return (id, request) }
  }

  none
}

fn Clients.handle(edit self, take event: conns.Event<ClientId>) {
  match take event {
    :accepted(connection, _) => {
      @count += 1
      if @connections.add(ClientId(@count), take connection) {
        @clients[ClientId(@count)] = Client { lines: streams.LineReader.new(max_request_bytes) }
      }
    }
    :data(id, bytes) => {
      @clients[id].received.append(bytes)
      @wake(id)
    }
    :read_closed(id) => {
      @clients[id].has_ended = true
      @wake(id)
    }
    :writable(id) => if @clients[id].stage is :sending(line) { @send(id, line) }
    :closed(id, _) => _ = @clients.swap_remove(id)
  }
}

fn Clients.wake(edit self, id: ClientId) {
  if @clients[id].stage is :reading { @make_ready(id) }
  @connections.pause(id, true)
}

fn Clients.make_ready(edit self, id: ClientId) {
  @clients[id].stage = :ready
  @turns.push_back(id)
}

fn Clients.next_request(edit self, id: ClientId) -> Request? {
  edit client = @clients[id]
  has_line = client.lines.next_from_buffer(edit client.received, client.has_ended) catch _ {
    @respond(id, problem(:invalid, "a request can't be over {max_request_bytes >> 20} MiB"))
    return none
  }

  if not has_line {
    client.stage = :reading
    @connections.pause(id, false)
    if client.has_ended { @connections.close(id) }
    return none
  }

  client.stage = :waiting
  json.decode_strict<Request>(client.lines.line()) catch e {
    @respond(id, problem(:invalid, "{e}"))
    return none
  }
}

// The response is dropped if its client has gone.
pub fn Clients.respond(edit self, id: ClientId, response: Response) {
  if @clients.has(id) { @send(id, "{json.encode(response)}\n") }
}

fn Clients.send(edit self, id: ClientId, take line: Text) {
  match @connections.send(id, line) {
    :queued => @make_ready(id)
    :full => @clients[id].stage = :sending(line)
    :closed => @clients[id].stage = :waiting  // For the event that removes it.
  }
}
