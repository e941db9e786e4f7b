// All the nodes together, with what only an observer knows: the true time, each clock's error, and
// who has heard of which withdrawal. Any record that a node ever made can be delivered to any node,
// at any time and any number of times, so this covers whatever a network might do.
import ./node { Node, Receipt }
import ./records { ListingId, NodeId, Policy, Record }
import ./times { Span, Time, max_span }

// How far a clock is ahead of the true time.
pub type Skew = Int where -max_span <= it <= max_span

// A node, and the observer's notes on it, which the node can't read.
pub data Site {
  node: Node,
  skew: Skew = 0,
  has_kept_time: Bool = true,  // Its clock has always been within the policy's error.
  heard_withdrawn: Set<ListingId> = Set(),
}

pub type Cluster {
  pub readonly policy: Policy,
  pub readonly now: Time = 0,
  pub readonly sites: List<Site>,
  issued: Set<Record> = Set(),  // every record that any node has made
}

pub fn Cluster.new(policy: Policy, size: Size) -> Cluster {
  Cluster { policy, sites: List.filled_by(size, id => Site { node: Node(id, policy) }) }
}

pub fn Cluster.clock(self, at: NodeId) -> Time { @now + @sites[at].skew }

// Whether a node is showing a listing whose withdrawal it has heard of.
pub fn Cluster.has_reappeared(self, at: NodeId, id: ListingId) -> Bool {
  @sites[at].heard_withdrawn.has(id) and @sites[at].node.shows(id, @clock(at))
}

pub fn Cluster.advance_to(edit self, time: Time) {
  require time >= @now

  @now = time
}

pub fn Cluster.set_skew(edit self, at: NodeId, skew: Skew) {
  @sites[at].skew = skew
  if skew.abs() > @policy.clock_error { @sites[at].has_kept_time = false }
}

pub fn Cluster.post(edit self, at: NodeId, animal: Str, lifetime: Span) -> Record {
  clock = @clock(at)
  record = @sites[at].node.post(animal, lifetime, clock)
  @issued.add(record)
  record
}

pub fn Cluster.renew(edit self, at: NodeId, id: ListingId, lifetime: Span) -> Record {
  clock = @clock(at)
  record = @sites[at].node.renew(id, lifetime, clock)
  @issued.add(record)
  record
}

pub fn Cluster.withdraw(edit self, at: NodeId, id: ListingId) -> Record {
  record = @sites[at].node.withdraw(id)
  @issued.add(record)
  @sites[at].heard_withdrawn.add(id)
  record
}

pub fn Cluster.deliver(edit self, at: NodeId, message: Record) -> Receipt {
  require @issued.has(message)  // The network doesn't forge messages.

  clock = @clock(at)
  receipt = @sites[at].node.receive(message, clock)
  if receipt is :stored(record) { @issued.add(record) }
  if message.is_withdrawal() { @sites[at].heard_withdrawn.add(message.listing.id) }
  receipt
}

pub fn Cluster.forget_if_due(edit self, at: NodeId, id: ListingId) -> Bool {
  clock = @clock(at)
  @sites[at].node.forget_if_due(id, clock)
}
