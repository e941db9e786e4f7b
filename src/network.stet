// The simulated network: links with delays, the messages on their way, and a tape of all that it
// has carried, for replays.
import ./records { AnimalId, NodeId, Record }
import ./times { Span, Time }

pub data Message { from: NodeId, to: NodeId, record: Record }

// A message on its way. There can be millions, so each has just its record's position on the tape.
type Envelope { from: NodeId, to: NodeId, id: AnimalId, position: Size, arrives: Time, number: Int }

pub type Network {
  delays: List<Map<NodeId, Span>>,  // each node's links, by the node at the other end
  in_flight: Heap<Envelope> = Heap(),
  sent_count: Int = 0,
  tape: Map<AnimalId, Set<Record>> = Map(),
}

pub fn Network.new(size: Size) -> Network {
  Network { delays: List.filled(size, Map<NodeId, Span>()) }
}

// Neither this nor `cut` affects the messages that are already on their way.
pub fn Network.link(edit self, a: NodeId, b: NodeId, delay: Span) {
  @delays[a][b] = delay
  @delays[b][a] = delay
}

pub fn Network.cut(edit self, a: NodeId, b: NodeId) {
  @delays[a].swap_remove(b)
  @delays[b].swap_remove(a)
}

pub fn Network.peers(self, of: NodeId) -> List<NodeId> { @delays[of].keys() }

pub fn Network.send(edit self, from: NodeId, to: NodeId, record: Record, now: Time) {
  require @delays[from].has(to)

  id = record.listing.id
  edit taped = @tape.get_or_insert(id, Set())
  position = taped.position(record) else taped.size
  if position == taped.size { taped.add(record) }

  arrives = now + @delays[from][to]
  @in_flight.push(Envelope { from, to, id, position, arrives, number: @sent_count }, arrives_first)
  @sent_count += 1
}

pub fn Network.send_to_peers(edit self, from: NodeId, record: Record, skip: NodeId?, now: Time) {
  for index in 0..@delays[from].size {
    peer = @delays[from].key_at(index)
    if peer != skip { @send(from, peer, record, now) }
  }
}

pub fn Network.next_arrival(self) -> Time? { @in_flight.peek()?.arrives }

pub fn Network.take_arrived(edit self, now: Time) -> Message? {
  if (try @next_arrival()) > now { return none }
  Envelope { from, to, id, position, .. } = try @in_flight.pop(arrives_first)
  Message { from, to, record: @tape[id].key_at(position) }
}

// Each different record of an animal that was ever sent and is wanted, oldest first.
pub fn Network.carried(self, id: AnimalId, is_wanted: fn(Record) -> Bool) -> List<Record> {
  taped = @tape.get(id) else return []
  taped.filter_map(record => if is_wanted(record) { record } else { none })
}

fn arrives_first(a: Envelope, b: Envelope) -> Bool { (a.arrives, a.number) < (b.arrives, b.number) }
