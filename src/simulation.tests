// Worked examples on a few nodes. The random searches are in searches.tests.
import ./listing_map { as_map }
import ./records { Relisting, Status }
import ./times { day, hour }

const policy = Policy { lifetime: 14 * day, renewals: 2, clock_error: hour }
pub const biscuit = AnimalId { poster: 0, serial: 0 }

// Three nodes in a row, of which the first has posted Biscuit.
fn chain() -> Simulation {
  var simulation = Simulation(policy, 3)
  _ = run_all(edit simulation, [
    :link(0, 1, 0),
    :link(1, 2, 0),
    :act(0, :post("Biscuit", 14 * day)),
  ])
  simulation
}

pub fn run_all(edit simulation: Simulation, steps: [Step]) -> List<Event> {
  var events = List<Event>()
  for step in steps { events.append(simulation.run(step)) }
  events
}

pub fn showing_biscuit(simulation: Simulation) -> List<NodeId> {
  cluster = simulation.cluster
  cluster.sites
    .map(site => site.node.id)
    .filter(at => simulation.is_up(at) and cluster.sites[at].node.shows(biscuit, cluster.clock(at)))
}

fn when_and_where(events: [Event], is_wanted: fn(Happening) -> Bool) -> List<(Time, NodeId)> {
  events.filter(event => is_wanted(event.what)).map(event => (event.time, event.at))
}

test "a listing is relayed, and expires by each node's own clock" {
  var simulation = chain()
  expect showing_biscuit(simulation) == [0, 1, 2]
  events = run_all(edit simulation, [:clock(1, hour), :clock(2, -hour), :wait(30 * day)])
  expect when_and_where(events, what => what is :expired(_))
    == [(14 * day - hour, 1), (14 * day, 0), (14 * day + hour, 2)]
}

test "a poster's confirmation gets back to the node that reported the adoption" {
  var simulation = chain()
  events = run_all(edit simulation, [:act(2, :adopt("Biscuit")), :wait(60 * day)])
  due = 14 * day + 2 * hour
  expect when_and_where(events, what => what is :forgot(_)) == [(due, 0), (due, 1), (due, 2)]
}

test "a node that was cut off catches up when it's linked again" {
  var simulation = chain()
  _ = run_all(edit simulation, [:cut(1, 2), :act(0, :adopt("Biscuit")), :wait(day)])
  expect showing_biscuit(simulation) == [2]
  _ = simulation.run(:link(1, 2, 0))
  expect showing_biscuit(simulation).is_empty()
}

test "a crashed node does nothing, and catches up when it restarts" {
  var simulation = chain()
  events =
    run_all(edit simulation, [:crash(1), :act(1, :adopt("Biscuit")), :act(0, :adopt("Biscuit"))])
  expect events.map(event => event.what) is [:was_down(_), :acted(_), :missed(_, _)]
  expect showing_biscuit(simulation) == [2]
  _ = simulation.run(:restart(1))
  expect showing_biscuit(simulation).is_empty()
}

test "a withdrawal survives a crash" {
  var simulation = chain()
  _ = run_all(edit simulation, [:act(0, :adopt("Biscuit")), :cut(1, 2), :crash(2), :restart(2)])
  events = simulation.run(:replay(2, "Biscuit", :listings))
  expect events.map(event => event.what) is [:received(_, none, :ignored(:withdrawn))]
}

test "a replay brings a listing back only if the clock is beyond its error" {
  var simulation = chain()
  excess = each(0, 1)
  events = run_all(edit simulation, [
    :act(0, :adopt("Biscuit")),
    :clock(2, hour),
    :wait(14 * day + hour),
    :clock(2, -hour - excess),
    :replay(2, "Biscuit", :listings),
  ])
  expect events.count(event => event.what is :reappeared(_)) == excess
}

test "a listing that a clock has jumped back into expires a second time" {
  var simulation = chain()
  events = run_all(edit simulation, [:wait(14 * day), :clock(2, -hour), :wait(day)])
  expect events.filter(event => event.at == 2).map(event => event.what)
    is [:expired(_), :unexpired(_), :expired(_), :forgot(_)]
}

test "a replay delivers the kinds of message that it names, oldest first" {
  (which, expected) = each<(Replayed, List<Status>)>(
    (:everything, [:listed, :listed, :reported, :confirmed]),
    (:listings, [:listed, :listed]),
    (:withdrawals, [:reported, :confirmed]),
  )
  var simulation = chain()
  _ = run_all(edit simulation, [
    :act(0, :post("Mochi", day)),
    :cut(1, 2),
    :wait(hour),
    :act(0, :renew("Biscuit", 14 * day)),
    :act(1, :adopt("Biscuit")),
  ])

  var replayed = List<Status>()
  for event in simulation.run(:replay(2, "Biscuit", which)) {
    :received(record, none, _) = event.what else continue
    expect event.at == 2 and record.listing.id == biscuit
    replayed.push(record.status)
  }

  expect replayed == expected
  expect showing_biscuit(simulation) == if which is :listings { [2] } else { [] }
}

test "a node whose clock went back while it was down shows the listing again on restart" {
  var simulation = chain()
  _ = run_all(edit simulation, [:wait(14 * day), :crash(2)])
  expect simulation.run(:clock(2, -hour)).is_empty()
  expect simulation.run(:restart(2)).map(event => event.what) is [:unexpired(_), :received(_, _, _)]

  events = simulation.run(:wait(day))
  expect when_and_where(events, what => what is :expired(_)) == [(14 * day + hour, 2)]
}

test "a node that slept through its deadlines meets them on restart" {
  var simulation = chain()
  events = run_all(edit simulation, [:crash(2), :wait(20 * day), :restart(2)])
  expect events.filter(event => event.at == 2).map(event => event.what) is [:expired(_), :forgot(_)]
  expect when_and_where(events, what => what is :forgot(_)).last() == (20 * day, 2)
}

test "a record is forgotten before a note that's due with it" {
  var simulation = chain()

  // With the second skew the deadlines are equal, and with the first the note's is earlier.
  _ = run_all(edit simulation, [
    :cut(1, 2),
    :clock(2, each(-3 * hour, -2 * hour, 0)),
    :act(2, :adopt("Biscuit")),
  ])
  expect simulation.run(:clock(2, 50 * day)).map(event => event.what)
    is [:forgot(_), :forgot_note(_)]
}

test "a poster that has forgotten its listing can't relist after a withdrawal of that same stay" {
  var simulation = chain()
  kind = each(Relisting.all)
  _ = run_all(edit simulation, [
    :cut(0, 1),
    :act(1, :adopt("Biscuit")),
    :wait(day),
    :act(0, :relist("Biscuit", 14 * day, kind)),
    :wait(20 * day),
    :link(0, 1, 0),
    :wait(each(0, 100 * day)),
  ])
  outcome = simulation.run(:act(0, :relist("Biscuit", day, :same_stay)))[0].what
  expect if kind is :same_stay { outcome is :refused(_, :withdrawn) } else { outcome is :acted(_) }
}

test "an adoption that the poster refuses doesn't stop a relisting" {
  var simulation = chain()
  _ = simulation.run(:wait(20 * day))
  expect simulation.run(:act(0, :adopt("Biscuit"))).map(event => event.what)
    is [:refused(_, :unknown)]
  _ = simulation.run(:act(0, :relist("Biscuit", day, :same_stay)))
  expect showing_biscuit(simulation) == [0, 1, 2]
}

test "a withdrawn listing stays down after a drop, whichever of it and the return came first" {
  var simulation = chain()
  _ = run_all(edit simulation, [
    :link(1, 2, each(0, 2 * day)),
    :act(0, :adopt("Biscuit")),
    :wait(day),
    :cut(1, 2),
    :act(0, :relist("Biscuit", 14 * day, :new_stay)),
    :link(1, 2, 0),
    :wait(2 * day),
    :cut(1, 2),
    :act(2, :drop("Biscuit")),
    :crash(2),
    :restart(2),
  ])
  expect simulation.run(:replay(2, "Biscuit", :listings)).map(event => event.what)
    is [:received(_, _, :ignored(:withdrawn)), :received(_, _, :stored(_))]
}

test "once its mark is forgotten, a listing comes back only if the clock is beyond its error" {
  var simulation = chain()
  early = each(0, 1)
  excess = each(0, 1)
  events = run_all(edit simulation, [
    :act(0, :adopt("Biscuit")),
    :wait(day),
    :act(0, :relist("Biscuit", 14 * day, :new_stay)),
    :act(2, :drop("Biscuit")),
    :clock(2, hour),
    :wait(13 * day + hour - early),
    :clock(2, -hour - excess),
    :replay(2, "Biscuit", :listings),
  ])
  expect as_map(simulation.cluster.sites[2].node.marks).size == early
  expect events.any(event => event.what is :reappeared(_)) == (early == 0 and excess == 1)
}

test "after a drop, a withdrawal that's falling due is passed on again, to a peer that needs it" {
  var simulation = Simulation(Policy { ..policy, renewals: 0 }, 4)
  _ = simulation.run(:act(0, :post("Biscuit", day)))
  for at in [2, 3] { _ = run_all(edit simulation, [:link(0, at, 0), :cut(0, at)]) }
  _ = run_all(edit simulation, [
    :act(3, :adopt("Biscuit")),
    :clock(2, -hour),
    :wait(day),
    :link(1, 3, 0),
    :cut(1, 3),
    :act(0, :relist("Biscuit", day, :new_stay)),
    :link(0, 1, 0),
    :cut(0, 1),
    :act(1, :drop("Biscuit")),
    :link(1, 2, 0),
  ])
  expect showing_biscuit(simulation) == [0, 2]
  _ = simulation.run(:link(1, 3, 0))
  expect showing_biscuit(simulation) == [0]
}
