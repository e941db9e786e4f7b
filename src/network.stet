// The simulated network: links with delays, the messages on their way, and a tape of all that it
// has carried, for replays.
import ./records { AnimalId, NodeId, Record }
import ./times { Span, Time }

pub data Message { from: NodeId, to: NodeId, record: Record, arrives: Time, number: Int }

pub type Network {
  delays: List<Map<NodeId, Span>>,  // each node's links, by the node at the other end
  in_flight: Heap<Message> = Heap(),
  sent_count: Int = 0,
  tape: Map<AnimalId, Set<Record>> = Map(),
}

pub fn Network.new(size: Size) -> Network {
  Network { delays: List.filled(size, Map<NodeId, Span>()) }
}

// Neither this nor `cut` affects the messages that are already on their way.
pub fn Network.link(edit self, a: NodeId, b: NodeId, delay: Span) {
  @delays[a][b] = delay
  @delays[b][a] = delay
}

pub fn Network.cut(edit self, a: NodeId, b: NodeId) {
  @delays[a].swap_remove(b)
  @delays[b].swap_remove(a)
}

pub fn Network.peers(self, of: NodeId) -> List<NodeId> { @delays[of].keys() }

pub fn Network.send(edit self, from: NodeId, to: NodeId, record: Record, now: Time) {
  require @delays[from].has(to)

  message = Message { from, to, record, arrives: now + @delays[from][to], number: @sent_count }
  @in_flight.push(message, arrives_first)
  @sent_count += 1
  @tape.get_or_insert(record.listing.id, Set()).add(record)
}

pub fn Network.next_arrival(self) -> Time? { @in_flight.peek()?.arrives }

pub fn Network.take_arrived(edit self, now: Time) -> Message? {
  if (try @next_arrival()) > now { return none }
  @in_flight.pop(arrives_first)
}

// Each different record of an animal that was ever sent, oldest first.
pub fn Network.carried(self, id: AnimalId) -> List<Record> { @tape.get(id)?.keys() else [] }

fn arrives_first(a: Message, b: Message) -> Bool { (a.arrives, a.number) < (b.arrives, b.number) }
