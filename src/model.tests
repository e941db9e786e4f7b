// A slow, plain version of the simulation, written from README.md and NOTES.md. It has no timers:
// every node looks at every record each second. It must share no code with what it checks.
import random
import ./listing_map { as_map }
import ./node { Receipt, Refusal }
import ./records { Listing, AnimalId, NodeId, Note, Policy, Record, Renewals }
import ./scenario { Action, Step }
import ./simulation { Event, Happening, Simulation }

const size = 4

// These are keyed by the animal's name, with a listing's number where that matters.
type Site {
  is_up: Bool = true,
  skew: Int = 0,
  posts: Int = 0,
  held: Map<Text, Record> = Map(),
  notes: Map<Text, Note> = Map(),
  marks: Map<(Text, Int), Int> = Map(),
  passed_on: List<Record> = [],
  showing: Map<Text, Int> = Map(),
  must_not_show: Set<(Text, Int)> = Set(),
  ever_held: List<Record> = [],
  ever_dropped: Set<Text> = Set(),
}

type Letter { from: NodeId?, to: NodeId, record: Record, arrives: Int }

type Model {
  policy: Policy,
  now: Int = 0,
  sites: List<Site> = List.filled(size, Site {}),
  delays: Map<(NodeId, NodeId), Int> = Map(),
  ids: Map<Text, AnimalId> = Map(),
  in_flight: List<Letter> = [],
  ever_sent: Set<Record> = Set(),
  events: List<Event> = [],
}

// The rules don't order the messages that arrive in the same second, so the model takes them in
// the order of `actual`, the simulation's events. Which messages arrive, and when, is its own work.
fn Model.run(edit self, step: Step, actual: [Event]) -> List<Event> {
  end = @now + if step is :wait(span) { span } else { 0 }
  @start(step)
  for event in actual {
    (:received(record, from, _) | :missed(record, from)) = event.what else continue
    @wait_until(event.time)
    letter = Letter { from, to: event.at, record, arrives: @now }
    expect @in_flight.has(letter)
    @in_flight.remove(@in_flight.find(letter) else panic("it was just found"))
    @deliver(letter)
  }

  @wait_until(end)
  expect @now == end and @in_flight.all(letter => letter.arrives > end)
  replace(edit @events, [])
}

fn Model.start(edit self, step: Step) {
  match step {
    :act(at, action) => @act(at, action)
    :link(a, b, delay) => {
      @delays[(a, b)] = delay
      @delays[(b, a)] = delay
      @catch_up(a, b)
    }
    :cut(a, b) => @delays.retain((ends, _) => ends != (a, b) and ends != (b, a))
    :clock(at, skew) => {
      @sites[at].skew = skew
      @look_over(at)
    }
    :crash(at) => @sites[at].is_up = false
    :restart(at) => {
      @sites[at].is_up = true
      @look_over(at)
      for peer in 0..size { @catch_up(at, peer) }
    }
    :replay(to, animal, which) => for record in @ever_sent {
      is_wanted = which is :everything or (which is :listings) == (record.status is :listed)
      if record.listing.animal == animal and is_wanted {
        @in_flight.push(Letter { from: none, to, record, arrives: @now })
      }
    }
    :wait(_) | :show => {}
  }
}

fn Model.wait_until(edit self, time: Int) {
  while @now < time {
    @now += 1
    for at in 0..size { @look_over(at) }
  }
}

fn Model.clock(self, at: NodeId) -> Int { @now + @sites[at].skew }

fn Model.deadline(self, record: Record) -> Int {
  left = if record.status is :reported { @policy.renewals - record.listing.renewals } else { 0 }
  record.listing.expires + left * @policy.lifetime + 2 * @policy.clock_error
}

fn Model.look_over(edit self, at: NodeId) {
  if not @sites[at].is_up { return }
  for record in @sites[at].held.values() {
    animal = record.listing.animal
    if record.status is :listed and @clock(at) < record.listing.expires {
      if not @sites[at].showing.has(animal) { @log(at, :unexpired(record.listing)) }
      @show(at, record.listing)
    } else if @sites[at].showing.swap_remove(animal) is not none and record.status is :listed {
      @log(at, :expired(record.listing))
    }

    if @clock(at) >= @deadline(record) {
      @sites[at].held.swap_remove(animal)
      @log(at, :forgot(record))
    }
  }

  note_life = (@policy.renewals + 1) * @policy.lifetime + 4 * @policy.clock_error
  for note in @sites[at].notes.values() {
    if @clock(at) >= note.made_at + note_life {
      @sites[at].notes.swap_remove(note.animal)
      @log(at, :forgot_note(note))
    }
  }

  clock = @clock(at)
  @sites[at].marks.retain((_, due) => clock < due)
  @sites[at].passed_on = @sites[at].passed_on.filter(record => clock < @deadline(record))
}

fn Model.show(edit self, at: NodeId, listing: Listing) {
  if @sites[at].showing.get(listing.animal) == listing.number { return }
  @sites[at].showing[listing.animal] = listing.number
  if @sites[at].must_not_show.has((listing.animal, listing.number)) {
    @log(at, :reappeared(listing))
  }
}

fn Model.forbid(edit self, at: NodeId, listing: Listing) {
  for number in 1..=listing.number { @sites[at].must_not_show.add((listing.animal, number)) }
}

// All the records of an animal that its poster has ever held, which include every version.
fn Model.history(self, animal: Str) -> List<Record> {
  id = @ids.get(animal) else return []
  @sites[id.poster].ever_held.filter(record => record.listing.animal == animal)
}

fn Model.act(edit self, at: NodeId, action: Action) {
  if not @sites[at].is_up { return @log(at, :was_down(action)) }
  if action is :adopt(animal) {
    for record in @history(animal) { @forbid(at, record.listing) }
  }

  if action is :adopt(animal) and @ids.get(animal) is some(id) and id.poster != at {
    if @sites[at].held.get(animal) is some(held) and held.status is :listed {
      withdrawal = Record { ..held, status: :reported }
      @log(at, :acted(withdrawal))
      @store(at, withdrawal, skip: none)
    } else if not @sites[at].held.has(animal) {
      for peer in 0..size {
        theirs = @sites[peer].held.get(animal) else continue
        if @sites[peer].is_up { @send(peer, at, theirs) }
      }
    }

    note = Note { id, animal, made_at: @clock(at) }
    @sites[at].notes[animal] = note
    return @log(at, :noted(note))
  }

  record = @record_for(at, action) catch refusal { return @log(at, :refused(action, refusal)) }
  if action is :drop(animal) {
    @sites[at].held.swap_remove(animal)
    @sites[at].showing.swap_remove(animal)
    @sites[at].ever_dropped.add(animal)
    return @log(at, :dropped(record.listing))
  }

  if action is :post(animal, _) {
    @ids[animal] = record.listing.id
    @sites[at].posts += 1
  }

  @log(at, :acted(record))
  @store(at, record, skip: none)
}

fn Model.record_for(self, at: NodeId, action: Action) -> Record {
  match action {
    :post(animal, span) => {
      if span == 0 or span > @policy.lifetime { fail Refusal.bad_lifetime }
      id = AnimalId { poster: at, serial: @sites[at].posts }
      listing = Listing { id, animal, renewals: 0, expires: @clock(at) + span }
      Record { listing, status: :listed }
    }
    :renew(animal, span) => {
      if (@ids.get(animal)?.poster else at) != at { fail Refusal.not_poster }
      last = @listed(at, animal)
      if @clock(at) >= last.expires { fail Refusal.expired }
      if last.renewals == @policy.renewals { fail Refusal.no_renewals_left }
      if span == 0 or span > @policy.lifetime { fail Refusal.bad_lifetime }
      if @clock(at) + span <= last.expires { fail Refusal.no_extension }
      listing = Listing { ..last, renewals: last.renewals + 1, expires: @clock(at) + span }
      Record { listing, status: :listed }
    }
    :relist(animal, span, kind) => {
      id = @ids.get(animal) else fail Refusal.unknown
      if id.poster != at { fail Refusal.not_poster }
      history = @history(animal)
      last = history.max_by(record => record.listing.number)?.listing else panic("it was posted")
      has_left =
        history.any(record => record.status is not :listed and record.listing.stay == last.stay)
      if kind is :same_stay and has_left { fail Refusal.withdrawn }
      if span == 0 or span > @policy.lifetime { fail Refusal.bad_lifetime }
      expires = @clock(at) + span
      if history.any(record => record.listing.expires >= expires) { fail Refusal.no_extension }
      var listing = Listing { ..last, number: last.number + 1, renewals: 0, expires }
      if kind is :new_stay { listing.stay = :returned(listing.number, @clock(at)) }
      Record { listing, status: :listed }
    }
    :adopt(animal) => {
      listing = @listed(at, animal)
      Record { listing, status: if listing.id.poster == at { :confirmed } else { :reported } }
    }
    :drop(animal) => {
      held = @sites[at].held.get(animal) else fail Refusal.unknown
      if held.listing.id.poster == at { fail Refusal.own_listing }
      if held.status is not :listed { fail Refusal.withdrawn }
      held
    }
  }
}

fn Model.listed(self, at: NodeId, animal: Str) -> Listing {
  held = @sites[at].held.get(animal) else fail Refusal.unknown
  if held.status is not :listed { fail Refusal.withdrawn }
  held.listing
}

fn Model.deliver(edit self, letter: Letter) {
  Letter { from, to, record, .. } = letter
  if not @sites[to].is_up { return @log(to, :missed(record, from)) }
  if record.status is not :listed { @forbid(to, record.listing) }
  receipt = @receipt_for(to, record)
  @log(to, :received(record, from, receipt))
  found = copy @sites[to].held.get(record.listing.animal)
  if found is some(held) {
    @mark_if_replaced(to, record, held.listing)
    if receipt is :stored(kept) { @mark_if_replaced(to, held, kept.listing) }
  }

  if receipt is :stored(kept) {
    @store(to, kept, skip: if kept == record { from } else { none })
  }

  @look_over(to)
}

fn Model.mark_if_replaced(edit self, at: NodeId, record: Record, later: Listing) {
  Listing { id, animal, number, .. } = record.listing
  if id.poster == at or record.status is :listed or number >= later.number { return }
  due = min(@deadline(record), @deadline(Record { listing: later, status: :listed }))
  _ = @sites[at].marks.get_or_insert((animal, number), due)
}

fn Model.receipt_for(self, at: NodeId, message: Record) -> Receipt {
  is_own = message.listing.id.poster == at
  found = @sites[at].held.get(message.listing.animal)
  if found is some(held) and message.listing.number < held.listing.number {
    if message.status is :listed or held.status is not :listed { return :ignored(:relisted) }
    if message.listing.stay != held.listing.stay { return :ignored(:relisted) }
    return :stored(Record { ..held, status: if is_own { :confirmed } else { :reported } })
  }

  if found is some(held) and message.listing.number == held.listing.number {
    if message.status is :listed and held.status is not :listed { return :ignored(:withdrawn) }
    if rank(message) <= rank(held) { return :ignored(:old_news) }
    if message.status is :reported
        and held.status is :reported
        and @clock(at) >= @deadline(message) {
      return :ignored(:outlived)
    }

    if message.status is not :listed and held.status is :listed and is_own {
      return :stored(Record { ..held, status: :confirmed })
    }
  } else if message.status is not :listed and @clock(at) >= @deadline(message) {
    return :ignored(:outlived)
  }

  if message.status is :listed {
    life_left = message.listing.expires - @clock(at)
    if is_own { return :ignored(:own_listing) }
    if life_left <= 0 { return :ignored(:expired) }
    if life_left > @policy.lifetime + 2 * @policy.clock_error { return :ignored(:too_long) }
    stay = message.listing.stay
    withdrawal = Record { ..message, status: :reported }
    if found is some(held) and held.status is not :listed and held.listing.stay == stay {
      return :stored(withdrawal)
    }

    if @sites[at].notes.get(message.listing.animal) is some(note) {
      is_spared = stay is :returned(_, clock) and clock - note.made_at > 2 * @policy.clock_error
      if not is_spared { return :stored(withdrawal) }
    }

    // The real node doesn't ask whether there was a drop, so this checks that it needn't.
    Listing { animal, number, .. } = message.listing
    if @sites[at].ever_dropped.has(animal)
        and @sites[at].marks.any((marked, _) => marked.0 == animal and marked.1 >= number) {
      return :ignored(:withdrawn)
    }
  }

  :stored(message)
}

fn rank(record: Record) -> (Int, Int) {
  (
    match record.status {
      :listed => 0
      :reported => 1
      :confirmed => 2
    },
    record.listing.renewals,
  )
}

fn Model.store(edit self, at: NodeId, record: Record, skip: NodeId?) {
  @sites[at].held[record.listing.animal] = record
  @sites[at].ever_held.push(record)
  if record.status is not :listed { @forbid(at, record.listing) }
  is_limited = record.status is :reported
    and @deadline(record) - @clock(at) <= 2 * @policy.clock_error
    and not @sites[at].marks.has((record.listing.animal, record.listing.number))
  is_repeat = is_limited and @sites[at].passed_on.has(record)
  if is_limited { @sites[at].passed_on.push(record) }
  for peer in 0..size {
    if peer != skip and not is_repeat { @send(at, peer, record) }
  }

  if record.status is :listed { @show(at, record.listing) }
  @look_over(at)
}

fn Model.catch_up(edit self, a: NodeId, b: NodeId) {
  if not (@sites[a].is_up and @sites[b].is_up) { return }
  for record in @sites[a].held.values() { @send(a, b, record) }
  for record in @sites[b].held.values() { @send(b, a, record) }
}

fn Model.send(edit self, from: NodeId, to: NodeId, record: Record) {
  delay = @delays.get((from, to)) else return
  stale_at = if record.status is :listed { record.listing.expires } else { @deadline(record) }
  if @clock(from) >= stale_at { return }
  @in_flight.push(Letter { from, to, record, arrives: @now + delay })
  @ever_sent.add(record)
}

fn Model.log(edit self, at: NodeId, take what: Happening) {
  @events.push(Event { time: @now, at, what })
}

// Nor do the rules order what happens in one second to different nodes, or to different animals.
fn in_order(events: [Event]) -> List<Event> {
  events.sorted_by(event => (event.time, event.at, animal_of(event.what)))
}

fn animal_of(what: Happening) -> Text {
  match what {
    :acted(record) | :received(record, _, _) | :missed(record, _) | :forgot(record) =>
      record.listing.animal
    :expired(listing) | :unexpired(listing) | :reappeared(listing) | :dropped(listing) =>
      listing.animal
    :noted(note) | :forgot_note(note) => note.animal
    :refused(_, _) | :was_down(_) => ""
  }
}

// The numbers are tiny, so that steps often land exactly on a deadline. Some spans are too long or
// empty, and some clocks are far past their limit.
fn random_step(
  edit rng: random.Rng,
  policy: Policy,
  edit posters: List<NodeId>,
  drop_chance: F64,
) -> Step {
  at = rng.below(size)
  peer = (at + rng.between(1, size - 1)) % size
  span = if rng.chance(0.5) { policy.lifetime } else { rng.between(0, policy.lifetime + 1) }
  if posters.is_empty() or rng.chance(0.06) {
    posters.push(at)
    return :act(at, :post("pet{posters.size - 1}", span))
  }

  pet = rng.between(max(posters.size - 2, 0), posters.size - 1)
  if rng.chance(drop_chance) { return :act(at, :drop("pet{pet}")) }
  max_skew = policy.clock_error + if rng.chance(0.3) { policy.lifetime } else { 0 }
  match rng.below(29) {
    0..=2 => :act(posters[pet], :renew("pet{pet}", span))
    3 => :act(at, :renew("pet{pet}", span))
    4..=5 => :act(at, :adopt("pet{pet}"))
    6..=8 => :replay(at, "pet{pet}", match rng.below(3) {
      0 => :everything
      1 => :listings
      else => :withdrawals
    })
    9..=12 => :clock(at, rng.between(-max_skew, max_skew))
    13 => :link(at, peer, 0)
    14 => :link(at, peer, rng.below(8))
    15..=16 => :cut(at, peer)
    17 => :crash(at)
    18..=20 => :restart(at)
    21..=22 => :act(posters[pet], :relist("pet{pet}", span, :same_stay))
    23..=24 => :act(posters[pet], :relist("pet{pet}", span, :new_stay))
    25 => :act(at, :relist("pet{pet}", span, if rng.chance(0.5) { :same_stay } else { :new_stay }))
    else => :wait(rng.below(4))
  }
}

test "the simulation agrees with a plain model, event for event" (seed: Int) {
  var rng = random.new(seed), posters = List<NodeId>()
  policy = Policy { lifetime: rng.between(1, 8), renewals: rng.below(4), clock_error: rng.below(3) }
  var simulation = Simulation(policy, size), model = Model { policy }
  drop_chance = each(0.0, 0.15)
  for _ in 0..400 {
    step = random_step(edit rng, policy, edit posters, drop_chance)
    events = simulation.run(step)
    expect events.map(event => event.time).is_sorted()
    expect in_order(events) == in_order(model.run(step, events))
    expect simulation.cluster.now == model.now
    for at, site in model.sites {
      expect simulation.is_up(at) == site.is_up
      expect Set.of(simulation.cluster.sites[at].node.records.values())
        == Set.of(site.held.values())
      expect Set.of(simulation.cluster.sites[at].node.notes.values()) == Set.of(site.notes.values())
      expect as_map(simulation.cluster.sites[at].node.marks)
        == Map.of_pairs(site.marks.map((key, due) => ((model.ids[key.0], key.1), due)))
    }
  }
}
