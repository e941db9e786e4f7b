import random
import ./records { Relisting, Status }
import ./times { Span, day, hour }

const policy = Policy { lifetime: 14 * day, renewals: 2, clock_error: hour }
const biscuit = AnimalId { poster: 0, serial: 0 }

// Three nodes in a row, of which the first has posted Biscuit.
fn chain() -> Simulation {
  var simulation = Simulation(policy, 3)
  _ = simulation.run_all([:link(0, 1, 0), :link(1, 2, 0), :act(0, :post("Biscuit", 14 * day))])
  simulation
}

fn Simulation.run_all(edit self, steps: [Step]) -> List<Event> {
  var events = List<Event>()
  for step in steps { events.append(@run(step)) }
  events
}

fn Simulation.showing_biscuit(self) -> List<NodeId> {
  @cluster.sites
    .map(site => site.node.id)
    .filter(at => @is_up(at) and @cluster.sites[at].node.shows(biscuit, @cluster.clock(at)))
}

fn when_and_where(events: [Event], is_wanted: fn(Happening) -> Bool) -> List<(Time, NodeId)> {
  events.filter(event => is_wanted(event.what)).map(event => (event.time, event.at))
}

test "a listing is relayed, and expires by each node's own clock" {
  var simulation = chain()
  expect simulation.showing_biscuit() == [0, 1, 2]
  events = simulation.run_all([:clock(1, hour), :clock(2, -hour), :wait(30 * day)])
  expect when_and_where(events, what => what is :expired(_))
    == [(14 * day - hour, 1), (14 * day, 0), (14 * day + hour, 2)]
}

test "a poster's confirmation gets back to the node that reported the adoption" {
  var simulation = chain()
  events = simulation.run_all([:act(2, :adopt("Biscuit")), :wait(60 * day)])
  due = 14 * day + 2 * hour
  expect when_and_where(events, what => what is :forgot(_)) == [(due, 0), (due, 1), (due, 2)]
}

test "a node that was cut off catches up when it's linked again" {
  var simulation = chain()
  _ = simulation.run_all([:cut(1, 2), :act(0, :adopt("Biscuit")), :wait(day)])
  expect simulation.showing_biscuit() == [2]
  _ = simulation.run(:link(1, 2, 0))
  expect simulation.showing_biscuit().is_empty()
}

test "a crashed node does nothing, and catches up when it restarts" {
  var simulation = chain()
  events = simulation.run_all([:crash(1), :act(1, :adopt("Biscuit")), :act(0, :adopt("Biscuit"))])
  expect events.map(event => event.what) is [:was_down(_), :acted(_), :missed(_, _)]
  expect simulation.showing_biscuit() == [2]
  _ = simulation.run(:restart(1))
  expect simulation.showing_biscuit().is_empty()
}

test "a withdrawal survives a crash" {
  var simulation = chain()
  _ = simulation.run_all([:act(0, :adopt("Biscuit")), :cut(1, 2), :crash(2), :restart(2)])
  events = simulation.run(:replay(2, "Biscuit", :listings))
  expect events.map(event => event.what) is [:received(_, none, :ignored(:withdrawn))]
}

test "a replay brings a listing back only if the clock is beyond its error" {
  var simulation = chain()
  excess = each(0, 1)
  events = simulation.run_all([
    :act(0, :adopt("Biscuit")),
    :clock(2, hour),
    :wait(14 * day + hour),
    :clock(2, -hour - excess),
    :replay(2, "Biscuit", :listings),
  ])
  expect events.count(event => event.what is :reappeared(_)) == excess
}

test "a listing that a clock has jumped back into expires a second time" {
  var simulation = chain()
  events = simulation.run_all([:wait(14 * day), :clock(2, -hour), :wait(day)])
  expect events.filter(event => event.at == 2).map(event => event.what)
    is [:expired(_), :unexpired(_), :expired(_), :forgot(_)]
}

test "a replay delivers the kinds of message that it names, oldest first" {
  (which, expected) = each<(Replayed, List<Status>)>(
    (:everything, [:listed, :listed, :reported, :confirmed]),
    (:listings, [:listed, :listed]),
    (:withdrawals, [:reported, :confirmed]),
  )
  var simulation = chain()
  _ = simulation.run_all([
    :act(0, :post("Mochi", day)),
    :cut(1, 2),
    :wait(hour),
    :act(0, :renew("Biscuit", 14 * day)),
    :act(1, :adopt("Biscuit")),
  ])

  var replayed = List<Status>()
  for event in simulation.run(:replay(2, "Biscuit", which)) {
    :received(record, none, _) = event.what else continue
    expect event.at == 2 and record.listing.id == biscuit
    replayed.push(record.status)
  }

  expect replayed == expected
  expect simulation.showing_biscuit() == if which is :listings { [2] } else { [] }
}

test "a node whose clock went back while it was down shows the listing again on restart" {
  var simulation = chain()
  _ = simulation.run_all([:wait(14 * day), :crash(2)])
  expect simulation.run(:clock(2, -hour)).is_empty()
  expect simulation.run(:restart(2)).map(event => event.what) is [:unexpired(_), :received(_, _, _)]

  events = simulation.run(:wait(day))
  expect when_and_where(events, what => what is :expired(_)) == [(14 * day + hour, 2)]
}

test "a node that slept through its deadlines meets them on restart" {
  var simulation = chain()
  events = simulation.run_all([:crash(2), :wait(20 * day), :restart(2)])
  expect events.filter(event => event.at == 2).map(event => event.what) is [:expired(_), :forgot(_)]
  expect when_and_where(events, what => what is :forgot(_)).last() == (20 * day, 2)
}

test "a record is forgotten before a note that's due with it" {
  var simulation = chain()

  // With the second skew the deadlines are equal, and with the first the note's is earlier.
  _ = simulation.run_all([
    :cut(1, 2),
    :clock(2, each(-3 * hour, -2 * hour, 0)),
    :act(2, :adopt("Biscuit")),
  ])
  expect simulation.run(:clock(2, 50 * day)).map(event => event.what)
    is [:forgot(_), :forgot_note(_)]
}

test "a poster that has forgotten its listing can't relist after a withdrawal of that same stay" {
  var simulation = chain()
  kind = each(Relisting.all)
  _ = simulation.run_all([
    :cut(0, 1),
    :act(1, :adopt("Biscuit")),
    :wait(day),
    :act(0, :relist("Biscuit", 14 * day, kind)),
    :wait(20 * day),
    :link(0, 1, 0),
    :wait(each(0, 100 * day)),
  ])
  outcome = simulation.run(:act(0, :relist("Biscuit", day, :same_stay)))[0].what
  expect if kind is :same_stay { outcome is :refused(_, :withdrawn) } else { outcome is :acted(_) }
}

test "an adoption that the poster refuses doesn't stop a relisting" {
  var simulation = chain()
  _ = simulation.run(:wait(20 * day))
  expect simulation.run(:act(0, :adopt("Biscuit"))).map(event => event.what)
    is [:refused(_, :unknown)]
  _ = simulation.run(:act(0, :relist("Biscuit", day, :same_stay)))
  expect simulation.showing_biscuit() == [0, 1, 2]
}

test "a withdrawn listing stays down after a drop, whichever of it and the return came first" {
  var simulation = chain()
  _ = simulation.run_all([
    :link(1, 2, each(0, 2 * day)),
    :act(0, :adopt("Biscuit")),
    :wait(day),
    :cut(1, 2),
    :act(0, :relist("Biscuit", 14 * day, :new_stay)),
    :link(1, 2, 0),
    :wait(2 * day),
    :cut(1, 2),
    :act(2, :drop("Biscuit")),
    :crash(2),
    :restart(2),
  ])
  expect simulation.run(:replay(2, "Biscuit", :listings)).map(event => event.what)
    is [:received(_, _, :ignored(:withdrawn)), :received(_, _, :stored(_))]
}

test "once its mark is forgotten, a listing comes back only if the clock is beyond its error" {
  var simulation = chain()
  early = each(0, 1)
  excess = each(0, 1)
  events = simulation.run_all([
    :act(0, :adopt("Biscuit")),
    :wait(day),
    :act(0, :relist("Biscuit", 14 * day, :new_stay)),
    :act(2, :drop("Biscuit")),
    :clock(2, hour),
    :wait(13 * day + hour - early),
    :clock(2, -hour - excess),
    :replay(2, "Biscuit", :listings),
  ])
  expect simulation.cluster.sites[2].node.marks.size == early
  expect events.any(event => event.what is :reappeared(_)) == (early == 0 and excess == 1)
}

// The numbers are tiny, so that steps often land exactly on a deadline. Clocks stay within 1s.
fn random_step(edit rng: random.Rng, lifetime: Span = 4) -> Step {
  at = rng.below(3)
  match rng.below(16) {
    0..=1 => :act(at, :relist("Biscuit", rng.between(lifetime - 3, lifetime), :same_stay))
    2..=3 => :act(at, :relist("Biscuit", rng.between(lifetime - 3, lifetime), :new_stay))
    4 => :act(0, :renew("Biscuit", lifetime))
    5 => :act(at, :adopt("Biscuit"))
    6..=7 => :replay(at, "Biscuit", if rng.chance(0.5) { :listings } else { :withdrawals })
    8..=10 => :clock(at, rng.between(-1, 1))
    11 => :link(at, (at + 1) % 3, rng.below(4))
    12 => :cut(at, (at + 1) % 3)
    else => :wait(rng.between(1, 2))
  }
}

// This goes by what the staff did and when, and not by the stays and notes that the nodes keep.
test "with good clocks, an adoption hides every earlier listing and spares a later return" (
  seed: Int,
) {
  var rng = random.new(seed)
  var simulation = Simulation(Policy { lifetime: 4, renewals: rng.below(3), clock_error: 1 }, 3)
  var made = 1
  var made_before_adoption = [0; 3]
  var last_adoption: Time? = none
  var first_spared: Int? = none
  _ = simulation.run(:act(0, :post("Biscuit", 4)))
  for _ in 0..300 {
    step = random_step(edit rng)
    if step is :act(at, :adopt(_)) {
      made_before_adoption[at] = made
      last_adoption = simulation.cluster.now
      first_spared = none
    }

    for event in simulation.run(step) {
      if event.what is :acted(_) and step is :act(at, :relist(_, _, kind)) {
        expect at == 0
        made += 1
        if kind is :new_stay and last_adoption is some(time) and event.time - time > 4 {
          first_spared = first_spared else made
        }
      }

      expect event.what is not :reappeared(_)
      :received(_, _, :stored(record)) = event.what else continue
      if not record.is_withdrawal() {
        expect record.listing.number > made_before_adoption[event.at]
      } else if first_spared is some(number) {
        expect record.listing.number < number
      }
    }

    for at in simulation.showing_biscuit() {
      shown = simulation.cluster.sites[at].node.records[biscuit]
      expect shown.listing.number > made_before_adoption[at]
    }
  }
}

// Like the last test, this goes by what happened, and not by what the nodes keep.
test "with good clocks, drops bring back no withdrawn or earlier listing, and last until one arrives" (
  seed: Int,
) {
  var rng = random.new(seed)
  lifetime = each(4, 40)  // With the longer, many listings are live at once.
  var simulation = Simulation(Policy { lifetime, renewals: rng.below(3), clock_error: 1 }, 3)
  var last_withdrawn = [0; 3], is_dropped = [false; 3]
  _ = simulation.run(:act(0, :post("Biscuit", lifetime)))
  for _ in 0..600 {
    var step = random_step(edit rng, lifetime)

    // Most adoptions move to the poster, since a partner's note would hide the listing anyway.
    if step is :act(_, :adopt(_)) and rng.chance(0.9) { step = :act(0, :adopt("Biscuit")) }
    if rng.chance(0.2) { step = :act(rng.below(3), :drop("Biscuit")) }
    for event in simulation.run(step) {
      if event.what is :dropped(_) { is_dropped[event.at] = true }
      records: List<Record> = match event.what {
        :received(message, _, :stored(kept)) => [message, kept]
        :received(record, _, _) | :acted(record) => [record]
        else => []
      }

      for record in records {
        if record.is_withdrawal() {
          last_withdrawn[event.at] = max(last_withdrawn[event.at], record.listing.number)
        } else {
          is_dropped[event.at] = false
        }
      }

      if event.what is :received(_, _, :stored(kept)) and not kept.is_withdrawal() {
        expect kept.listing.number > last_withdrawn[event.at]
      }
    }

    for at in simulation.showing_biscuit() {
      shown = simulation.cluster.sites[at].node.records[biscuit]
      expect not is_dropped[at] and shown.listing.number > last_withdrawn[at]
    }
  }
}

// Three nodes with good clocks, after random steps that include drops and crashes.
fn after_random_steps(edit rng: random.Rng) -> Simulation {
  var simulation = Simulation(Policy { lifetime: 4, renewals: rng.below(3), clock_error: 1 }, 3)
  _ = simulation.run(:act(0, :post("Biscuit", 4)))
  for _ in 0..rng.below(40) {
    at = rng.below(3)
    _ = simulation.run(match rng.below(12) {
      0..=1 => :act(at, :drop("Biscuit"))
      2 => :crash(at)
      3..=4 => :restart(at)
      else => random_step(edit rng)
    })
  }

  simulation
}

// It doesn't matter whether the site holds the listing, dropped it, forgot it or never had it.
test "with good clocks, an adoption takes down a linked peer's listing within a round trip" (
  seed: Int,
) {
  var rng = random.new(seed)
  for _ in 0..40 {
    var simulation = after_random_steps(edit rng)
    at = rng.between(1, 2)
    peer = (at + rng.between(1, 2)) % 3
    delay = rng.below(3)

    // The wait lets their catching up end, so that it can't do the adoption's work.
    _ = simulation.run_all([:restart(at), :restart(peer), :link(at, peer, delay), :wait(delay)])
    if rng.chance(0.7) { _ = simulation.run(:act(at, :drop("Biscuit"))) }
    if not simulation.showing_biscuit().has(peer) { continue }
    shown = copy simulation.cluster.sites[peer].node.records[biscuit].listing
    if simulation.cluster.clock(at) + delay >= shown.expires { continue }

    _ = simulation.run_all([:act(at, :adopt("Biscuit")), :wait(2 * delay)])
    if simulation.cluster.sites[peer].node.records.get(biscuit) is some(held) {
      expect held.is_withdrawal() or held.listing.number > shown.number
    }
  }
}

// Returns what happens when partners that each withdrew a different renewal are linked at random,
// in the last 20s of those withdrawals. Some of them may have had the poster's confirmation.
fn link_as_withdrawals_fall_due(seed: Int, clock_error: Span, is_confirmed: Bool) -> List<Event> {
  var rng = random.new(seed)
  count = rng.between(2, 9)
  var simulation = Simulation(Policy { lifetime: hour, renewals: count, clock_error }, count + 1)
  _ = simulation.run(:act(0, :post("Biscuit", hour)))
  for at in 1..=count {
    _ = simulation.run_all([:link(0, at, 0), :cut(0, at), :act(at, :adopt("Biscuit"))])
    _ = simulation.run_all([:wait(hour - rng.between(1, 2)), :act(0, :renew("Biscuit", hour))])
  }

  _ = simulation.run(:act(0, :adopt("Biscuit")))
  for at in 1..=count {
    if is_confirmed and rng.chance(0.3) { _ = simulation.run_all([:link(0, at, 0), :cut(0, at)]) }
    _ = simulation.run(:clock(at, rng.between(0, min(clock_error, 9))))
  }

  last_deadline = (count + 1) * hour + 2 * clock_error
  _ = simulation.run(:wait(last_deadline - rng.between(1, 20) - simulation.cluster.now))
  var steps = List<Step>()
  for a in 1..=count {
    for b in 1..a {
      if rng.chance(0.8) { steps.push(:link(a, b, rng.below(4))) }
    }
  }

  events = simulation.run_all(steps + [:wait(last_deadline - simulation.cluster.now)])
  expect simulation.cluster.sites.all(site => site.node.records.is_empty())
  events
}

test "a withdrawal that's falling due crosses a link once in catching up, and at most once more" (
  seed: Int,
) {
  var crossings = Map<(NodeId, NodeId, Record), Int>()
  for event in link_as_withdrawals_fall_due(seed, 10, is_confirmed: each(false, true)) {
    :received(record, some(from), _) = event.what else continue
    crossings.increment((from, event.at, record))
    expect crossings[(from, event.at, record)] <= 2
  }
}

test "with steady clocks and no confirmation, a site forgets each withdrawal once" (seed: Int) {
  var forgotten = Set<(NodeId, Record)>()
  for event in link_as_withdrawals_fall_due(seed, each(0, 10), is_confirmed: false) {
    :forgot(record) = event.what else continue
    expect not forgotten.has((event.at, record))
    forgotten.add((event.at, record))
  }
}

test "after a drop, a withdrawal that's falling due is passed on again, to a peer that needs it" {
  var simulation = Simulation(Policy { ..policy, renewals: 0 }, 4)
  _ = simulation.run(:act(0, :post("Biscuit", day)))
  for at in [2, 3] { _ = simulation.run_all([:link(0, at, 0), :cut(0, at)]) }
  _ = simulation.run_all([
    :act(3, :adopt("Biscuit")),
    :clock(2, -hour),
    :wait(day),
    :link(1, 3, 0),
    :cut(1, 3),
    :act(0, :relist("Biscuit", day, :new_stay)),
    :link(0, 1, 0),
    :cut(0, 1),
    :act(1, :drop("Biscuit")),
    :link(1, 2, 0),
  ])
  expect simulation.showing_biscuit() == [0, 2]
  _ = simulation.run(:link(1, 3, 0))
  expect simulation.showing_biscuit() == [0]
}
