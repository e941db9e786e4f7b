// Random searches for a history that breaks one of the rules in NOTES.md.
import random
import ./records { NodeId, Policy, Record }
import ./scenario { Step }
import ./simulation { Event, Simulation, biscuit, run_all, showing_biscuit }
import ./times { Span, Time, hour }

// Three unlinked nodes, of which the first has posted Biscuit. The numbers are tiny, so that steps
// often land exactly on a deadline.
fn tiny_simulation(edit rng: random.Rng, lifetime: Span = 4) -> Simulation {
  var simulation = Simulation(Policy { lifetime, renewals: rng.below(3), clock_error: 1 }, 3)
  _ = simulation.run(:act(0, :post("Biscuit", lifetime)))
  simulation
}

// A step for `tiny_simulation`, which keeps its clocks good.
fn random_step(edit rng: random.Rng, lifetime: Span = 4) -> Step {
  at = rng.below(3)
  match rng.below(16) {
    0..=1 => :act(at, :relist("Biscuit", rng.between(lifetime - 3, lifetime), :same_stay))
    2..=3 => :act(at, :relist("Biscuit", rng.between(lifetime - 3, lifetime), :new_stay))
    4 => :act(0, :renew("Biscuit", lifetime))
    5 => :act(at, :adopt("Biscuit"))
    6..=7 => :replay(at, "Biscuit", if rng.chance(0.5) { :listings } else { :withdrawals })
    8..=10 => :clock(at, rng.between(-1, 1))
    11 => :link(at, (at + 1) % 3, rng.below(4))
    12 => :cut(at, (at + 1) % 3)
    else => :wait(rng.between(1, 2))
  }
}

// This goes by what the staff did and when, and not by the stays and notes that the nodes keep.
test "with good clocks, an adoption hides every earlier listing and spares a later return" (
  seed: Int,
) {
  var rng = random.new(seed)
  var simulation = tiny_simulation(edit rng)
  var made = 1
  var made_before_adoption = [0; 3]
  var last_adoption: Time? = none
  var first_spared: Int? = none
  for _ in 0..300 {
    step = random_step(edit rng)
    if step is :act(at, :adopt(_)) {
      made_before_adoption[at] = made
      last_adoption = simulation.cluster.now
      first_spared = none
    }

    for event in simulation.run(step) {
      if event.what is :acted(_) and step is :act(at, :relist(_, _, kind)) {
        expect at == 0
        made += 1
        if kind is :new_stay and last_adoption is some(time) and event.time - time > 4 {
          first_spared = first_spared else made
        }
      }

      expect event.what is not :reappeared(_)
      :received(_, _, :stored(record)) = event.what else continue
      if not record.is_withdrawal() {
        expect record.listing.number > made_before_adoption[event.at]
      } else if first_spared is some(number) {
        expect record.listing.number < number
      }
    }

    for at in showing_biscuit(simulation) {
      shown = simulation.cluster.sites[at].node.records[biscuit]
      expect shown.listing.number > made_before_adoption[at]
    }
  }
}

// This goes by what happened, and not by what the nodes keep.
test "with good clocks, drops bring back no withdrawn or earlier listing, and last until one arrives" (
  seed: Int,
) {
  var rng = random.new(seed)
  lifetime = each(4, 40)  // With the longer, many listings are live at once.
  var simulation = tiny_simulation(edit rng, lifetime)
  var last_withdrawn = [0; 3], is_dropped = [false; 3]
  for _ in 0..600 {
    var step = random_step(edit rng, lifetime)

    // Most adoptions move to the poster, since a partner's note would hide the listing anyway.
    if step is :act(_, :adopt(_)) and rng.chance(0.9) { step = :act(0, :adopt("Biscuit")) }
    if rng.chance(0.2) { step = :act(rng.below(3), :drop("Biscuit")) }
    for event in simulation.run(step) {
      if event.what is :dropped(_) { is_dropped[event.at] = true }
      records: List<Record> = match event.what {
        :received(message, _, :stored(kept)) => [message, kept]
        :received(record, _, _) | :acted(record) => [record]
        else => []
      }

      for record in records {
        if record.is_withdrawal() {
          last_withdrawn[event.at] = max(last_withdrawn[event.at], record.listing.number)
        } else {
          is_dropped[event.at] = false
        }
      }

      if event.what is :received(_, _, :stored(kept)) and not kept.is_withdrawal() {
        expect kept.listing.number > last_withdrawn[event.at]
      }
    }

    for at in showing_biscuit(simulation) {
      shown = simulation.cluster.sites[at].node.records[biscuit]
      expect not is_dropped[at] and shown.listing.number > last_withdrawn[at]
    }
  }
}

// Three nodes with good clocks, after random steps that include drops and crashes.
fn after_random_steps(edit rng: random.Rng) -> Simulation {
  var simulation = tiny_simulation(edit rng)
  for _ in 0..rng.below(40) {
    at = rng.below(3)
    _ = simulation.run(match rng.below(12) {
      0..=1 => :act(at, :drop("Biscuit"))
      2 => :crash(at)
      3..=4 => :restart(at)
      else => random_step(edit rng)
    })
  }

  simulation
}

// It doesn't matter whether the site holds the listing, dropped it, forgot it or never had it.
test "with good clocks, an adoption takes down a linked peer's listing within a round trip" (
  seed: Int,
) {
  var rng = random.new(seed)
  for _ in 0..40 {
    var simulation = after_random_steps(edit rng)
    at = rng.between(1, 2)
    peer = (at + rng.between(1, 2)) % 3
    delay = rng.below(3)

    // The wait lets their catching up end, so that it can't do the adoption's work.
    _ = run_all(edit simulation, [
      :restart(at),
      :restart(peer),
      :link(at, peer, delay),
      :wait(delay),
    ])
    if rng.chance(0.7) { _ = simulation.run(:act(at, :drop("Biscuit"))) }
    if not showing_biscuit(simulation).has(peer) { continue }
    shown = copy simulation.cluster.sites[peer].node.records[biscuit].listing
    if simulation.cluster.clock(at) + delay >= shown.expires { continue }

    _ = run_all(edit simulation, [:act(at, :adopt("Biscuit")), :wait(2 * delay)])
    if simulation.cluster.sites[peer].node.records.get(biscuit) is some(held) {
      expect held.is_withdrawal() or held.listing.number > shown.number
    }
  }
}

// Returns what happens when partners that each withdrew a different renewal are linked at random,
// in the last 20s of those withdrawals. Some of them may have had the poster's confirmation.
fn link_as_withdrawals_fall_due(seed: Int, clock_error: Span, is_confirmed: Bool) -> List<Event> {
  var rng = random.new(seed)
  count = rng.between(2, 9)
  var simulation = Simulation(Policy { lifetime: hour, renewals: count, clock_error }, count + 1)
  _ = simulation.run(:act(0, :post("Biscuit", hour)))
  for at in 1..=count {
    _ = run_all(edit simulation, [:link(0, at, 0), :cut(0, at), :act(at, :adopt("Biscuit"))])
    _ = run_all(edit simulation, [
      :wait(hour - rng.between(1, 2)),
      :act(0, :renew("Biscuit", hour)),
    ])
  }

  _ = simulation.run(:act(0, :adopt("Biscuit")))
  for at in 1..=count {
    if is_confirmed and rng.chance(0.3) {
      _ = run_all(edit simulation, [:link(0, at, 0), :cut(0, at)])
    }

    _ = simulation.run(:clock(at, rng.between(0, min(clock_error, 9))))
  }

  last_deadline = (count + 1) * hour + 2 * clock_error
  _ = simulation.run(:wait(last_deadline - rng.between(1, 20) - simulation.cluster.now))
  var steps = List<Step>()
  for a in 1..=count {
    for b in 1..a {
      if rng.chance(0.8) { steps.push(:link(a, b, rng.below(4))) }
    }
  }

  events = run_all(edit simulation, steps + [:wait(last_deadline - simulation.cluster.now)])
  expect simulation.cluster.sites.all(site => site.node.records.is_empty())
  events
}

test "a withdrawal that's falling due crosses a link once in catching up, and at most once more" (
  seed: Int,
) {
  var crossings = Map<(NodeId, NodeId, Record), Int>()
  for event in link_as_withdrawals_fall_due(seed, 10, is_confirmed: each(false, true)) {
    :received(record, some(from), _) = event.what else continue
    crossings.increment((from, event.at, record))
    expect crossings[(from, event.at, record)] <= 2
  }
}

test "with steady clocks and no confirmation, a site forgets each withdrawal once" (seed: Int) {
  var forgotten = Set<(NodeId, Record)>()
  for event in link_as_withdrawals_fall_due(seed, each(0, 10), is_confirmed: false) {
    :forgot(record) = event.what else continue
    expect not forgotten.has((event.at, record))
    forgotten.add((event.at, record))
  }
}
