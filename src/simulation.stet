// Runs a scenario's steps on a cluster and a network, and says what happened. The rules for what
// a node sends, and when, are here: passing news on, and catching up.
import sorted { SortedSet }
import ./cluster { Cluster }
import ./network { Network }
import ./node { Arrival, Receipt, Refusal }
import ./records { Listing, ListingId, AnimalId, NodeId, Note, Policy, Record, Renewals }
import ./scenario { Action, Replayed, Step }
import ./times { Time }

pub data Event { time: Time, at: NodeId, what: Happening }

pub type Happening =
  | acted(Record)
  | noted(Note)
  | dropped(Listing)
  | refused(Action, Refusal)
  | was_down(Action)
  | received(Record, from: NodeId?, Receipt)  // A replay is from nobody.
  | missed(Record, from: NodeId?)
  | expired(Listing)
  | unexpired(Listing)  // The clock was set back.
  | forgot(Record)
  | forgot_note(Note)
  | reappeared(Listing)

// Something to do about an animal when a node's own clock reads `due`. Timers are never canceled,
// so one can outlive what it was set for.
type Timer { due: Time, id: AnimalId, chore: Chore }

type Chore =
  | review  // A listing may have expired, or a record or a note may be due.
  | forget_mark(number: Int)
  | forget_passed_on(number: Int, Renewals)

// The machine that a node runs on.
type Host {
  is_up: Bool = true,
  timers: Heap<Timer> = Heap(),
  showing: Map<AnimalId, Int> = Map(),                // the number of each animal's listing
  hidden: SortedSet<(Time, AnimalId)> = SortedSet(),  // expired listings, by their expiry
  passed_on: Set<(ListingId, Renewals)> = Set(),      // withdrawals passed on while falling due
}

pub type Simulation {
  pub readonly cluster: Cluster,
  network: Network,
  hosts: List<Host>,

  // The true time of each running node's next timer. One that's out of date wakes it for nothing.
  alarms: SortedSet<(Time, NodeId)> = SortedSet(),

  ids: Map<Text, AnimalId> = Map(),  // by the animal's name
  events: List<Event> = [],
}

pub fn Simulation.new(policy: Policy, size: Size) -> Simulation {
  Simulation {
    cluster: Cluster(policy, size),
    network: Network(size),
    hosts: List.filled(size, Host {}),
  }
}

pub fn Simulation.is_up(self, at: NodeId) -> Bool { @hosts[at].is_up }

// Takes a step, and returns all that came of it before the next one is due.
pub fn Simulation.run(edit self, step: Step) -> List<Event> {
  var end = @cluster.now
  match step {
    :act(at, action) => @act(at, action)
    :link(a, b, delay) => {
      @network.link(a, b, delay)
      @exchange_records(a, b)
    }
    :cut(a, b) => @network.cut(a, b)
    :clock(at, skew) => {
      @cluster.set_skew(at, skew)
      @follow_clock(at)
    }
    :crash(at) => @hosts[at].is_up = false
    :restart(at) => @restart(at)
    :replay(to, animal, which) => @replay(to, animal, which)
    :wait(span) => end += span
    :show => {}
  }

  @run_until(end)
  replace(edit @events, [])
}

fn Simulation.act(edit self, at: NodeId, action: Action) {
  if not @is_up(at) { return @log(at, :was_down(action)) }
  @carry_out(at, action) catch refusal { @log(at, :refused(action, refusal)) }
}

fn Simulation.carry_out(edit self, at: NodeId, action: Action) {
  match action {
    :post(animal, lifetime) => {
      record = @cluster.post(at, animal, lifetime)
      @ids[animal] = record.listing.id
      @announce(at, record)
    }
    :renew(animal, lifetime) => {
      record = @cluster.renew(at, @id_of(animal), lifetime)
      @announce(at, record)
    }
    :relist(animal, lifetime, kind) => {
      record = @cluster.relist(at, @id_of(animal), lifetime, kind)
      @announce(at, record)
    }
    :adopt(animal) => @adopt(at, animal)
    :drop(animal) => @drop_listing(at, animal)
  }
}

// Reports a record that a node has made at its operator's request, and tells its peers.
fn Simulation.announce(edit self, at: NodeId, record: Record) {
  @log(at, :acted(record))
  @follow_record(at, record, skip: none)
}

fn Simulation.adopt(edit self, at: NodeId, animal: Str) {
  adoption = @cluster.adopt(at, @id_of(animal), animal)
  if adoption.withdrawal is some(withdrawal) { @announce(at, withdrawal) }
  if adoption.note is some(note) {
    @log(at, :noted(note))
    if not @cluster.sites[at].node.records.has(note.id) { @catch_up_on(at, note.id) }
    @set_timer(at, @cluster.policy.forget_note_at(note), note.id, :review)
  }
}

fn Simulation.drop_listing(edit self, at: NodeId, animal: Str) {
  listing = @cluster.drop_listing(at, @id_of(animal))
  @log(at, :dropped(listing))
  @hosts[at].showing.swap_remove(listing.id)
  _ = @hosts[at].hidden.remove((listing.expires, listing.id))
}

fn Simulation.id_of(self, animal: Str) -> AnimalId { @ids.get(animal) else fail Refusal.unknown }

fn Simulation.restart(edit self, at: NodeId) {
  @hosts[at].is_up = true
  @follow_clock(at)
  for peer in @network.peers(at) { @exchange_records(at, peer) }
}

fn Simulation.replay(edit self, to: NodeId, animal: Str, which: Replayed) {
  id = @ids.get(animal) else return  // Its post was refused, so nothing was ever sent.
  wanted = @network.carried(id, record => match which {
    :everything => true
    :listings => not record.is_withdrawal()
    :withdrawals => record.is_withdrawal()
  })

  @events.reserve(wanted.size)
  for record in take wanted { @deliver(to, record, from: none) }
}

// Two nodes that have just got in touch catch up by sending each other all that's worth sharing.
fn Simulation.exchange_records(edit self, a: NodeId, b: NodeId) {
  if not (@is_up(a) and @is_up(b)) { return }
  for record in @cluster.sites[a].node.records.values() { @offer(a, b, record) }
  for record in @cluster.sites[b].node.records.values() { @offer(b, a, record) }
}

// A note is never sent, so a node with no record needs a peer's listing to withdraw before anyone
// else can hear of the adoption.
fn Simulation.catch_up_on(edit self, at: NodeId, id: AnimalId) {
  for peer in @network.peers(at) {
    if @is_up(peer) and @cluster.sites[peer].node.records.get(id) is some(record) {
      @offer(peer, at, record)
    }
  }
}

fn Simulation.offer(edit self, from: NodeId, to: NodeId, record: Record) {
  if @cluster.sites[from].node.would_share(record, @cluster.clock(from)) {
    @network.send(from, to, record, @cluster.now)
  }
}

fn Simulation.deliver(edit self, to: NodeId, take message: Record, from: NodeId?) {
  if not @is_up(to) { return @log(to, :missed(message, from)) }
  Arrival { receipt, new_mark } = @cluster.deliver(to, message)

  // A withdrawal that the node has just made is news even to the sender.
  skip = if receipt is :stored(record) and record == message { from } else { none }
  @log(to, :received(message, from, receipt))
  if new_mark is some(mark) {
    (id, number) = mark.listing
    @set_timer(to, mark.due, id, :forget_mark(number))
  }

  if receipt is :stored(record) { @follow_record(to, record, skip) }
}

// Does all that follows from a node's storing a record: its peers are told, its site shows the
// listing or takes it down, and a timer is set to forget it.
fn Simulation.follow_record(edit self, at: NodeId, record: Record, skip: NodeId?) {
  @pass_on(at, record, skip)
  @update_display(at, record)
  @set_timer(at, @cluster.policy.forget_at(record), record.listing.id, :review)
}

// Sends a record to a node's peers, but a withdrawal that's falling due only once. Each time that a
// node forgets one of a listing's withdrawals, those that last longer are news to it again, and
// they'd multiply if it passed them on each time. But a marked one is only news because of a drop,
// and a new peer may still be showing its listing.
fn Simulation.pass_on(edit self, at: NodeId, record: Record, skip: NodeId?) {
  Listing { id, number, renewals, .. } = record.listing
  if @cluster.policy.is_falling_due(record, @cluster.clock(at))
      and not @cluster.sites[at].node.marks.has((id, number)) {
    if not @hosts[at].passed_on.add(((id, number), renewals)) { return }
    @set_timer(at, @cluster.policy.forget_at(record), id, :forget_passed_on(number, renewals))
  }

  if @cluster.sites[at].node.would_share(record, @cluster.clock(at)) {
    @network.send_to_peers(at, record, skip, @cluster.now)
  }
}

fn Simulation.update_display(edit self, at: NodeId, record: Record) {
  if record.is_withdrawal() {
    @hosts[at].showing.swap_remove(record.listing.id)
  } else {
    @display(at, record.listing)
  }
}

fn Simulation.display(edit self, at: NodeId, listing: Listing) {
  @set_timer(at, listing.expires, listing.id, :review)
  is_new = @hosts[at].showing.put(listing.id, listing.number) != listing.number
  if is_new and @cluster.has_reappeared(at, listing.id) { @log(at, :reappeared(listing)) }
}

// Brings one animal's display, then its record and then its note up to date with the node's clock.
fn Simulation.review(edit self, at: NodeId, id: AnimalId) {
  @review_display(at, id)
  if @cluster.forget_if_due(at, id) is some(record) {
    _ = @hosts[at].hidden.remove((record.listing.expires, id))
    @log(at, :forgot(record))
  }

  if @cluster.forget_note_if_due(at, id) is some(note) { @log(at, :forgot_note(note)) }
}

fn Simulation.review_display(edit self, at: NodeId, id: AnimalId) {
  record = @cluster.sites[at].node.records.get(id) else return
  if not record.is_visible(@cluster.clock(at)) {
    if @hosts[at].showing.swap_remove(id) is not none {
      _ = @hosts[at].hidden.add((record.listing.expires, id))
      @log(at, :expired(record.listing))
    }
  } else if not @hosts[at].showing.has(id) {
    listing = copy record.listing
    @log(at, :unexpired(listing))
    @display(at, listing)
  }
}

// Brings a node up to date with a clock that may have jumped either way. A jump back can only undo
// an expiry, and the timers cover a jump ahead.
fn Simulation.follow_clock(edit self, at: NodeId) {
  if not @is_up(at) { return }
  while @hosts[at].hidden.last() is some((expiry, id)) and @cluster.clock(at) < expiry {
    _ = @hosts[at].hidden.pop_last()
    @review(at, id)
  }

  @run_timers(at)
}

// At any one time the timers go first, so that nodes forget as early as the rules let them.
fn Simulation.run_until(edit self, end: Time) {
  loop {
    while @alarms.first() is some((time, at)) and time <= @cluster.now {
      _ = @alarms.pop_first()
      @run_timers(at)
    }

    while @network.take_arrived(@cluster.now) is some(message) {
      @deliver(message.to, message.record, from: message.from)
    }

    if @cluster.now == end { return }
    @cluster.advance_to(@next_stop(end))
  }
}

fn Simulation.next_stop(self, end: Time) -> Time {
  next = min(@network.next_arrival() else end, end)
  if @alarms.first() is some((time, _)) { min(time, next) } else { next }
}

// A timer that's due already runs at once.
fn Simulation.set_timer(edit self, at: NodeId, due: Time, id: AnimalId, chore: Chore) {
  is_next = not (@hosts[at].timers.peek() is some(next) and next.due <= due)
  @hosts[at].timers.push(Timer { due, id, chore }, is_due_first)
  if is_next { @run_timers(at) }
}

// Runs a node's timers that are due, and sets an alarm for the next. This has to follow any change
// to its next timer or its clock, and a restart.
fn Simulation.run_timers(edit self, at: NodeId) {
  if not @is_up(at) { return }
  while @hosts[at].timers.peek() is some(timer) and timer.due <= @cluster.clock(at) {
    @hosts[at].timers.pop(is_due_first)
    match timer.chore {
      :review => @review(at, timer.id)
      :forget_mark(number) => @cluster.forget_mark_if_due(at, (timer.id, number))
      :forget_passed_on(number, renewals) => {
        @hosts[at].passed_on.swap_remove(((timer.id, number), renewals))
      }
    }
  }

  if @hosts[at].timers.peek() is some(next) {
    _ = @alarms.add((next.due - @cluster.sites[at].skew, at))
  }
}

fn is_due_first(a: Timer, b: Timer) -> Bool { (a.due, a.id) < (b.due, b.id) }

fn Simulation.log(edit self, at: NodeId, take what: Happening) {
  @events.push(Event { time: @cluster.now, at, what })
}
