import ./records { Status }
import ./times { day, hour }

const policy = Policy { lifetime: 14 * day, renewals: 2, clock_error: hour }
const biscuit = AnimalId { poster: 0, serial: 0 }

// Three nodes in a row, of which the first has posted Biscuit.
fn chain() -> Simulation {
  var simulation = Simulation(policy, 3)
  _ = simulation.run_all([:link(0, 1, 0), :link(1, 2, 0), :act(0, :post("Biscuit", 14 * day))])
  simulation
}

fn Simulation.run_all(edit self, steps: [Step]) -> List<Event> {
  var events = List<Event>()
  for step in steps { events.append(@run(step)) }
  events
}

fn Simulation.showing_biscuit(self) -> List<NodeId> {
  @cluster.sites
    .map(site => site.node.id)
    .filter(at => @is_up(at) and @cluster.sites[at].node.shows(biscuit, @cluster.clock(at)))
}

fn when_and_where(events: [Event], is_wanted: fn(Happening) -> Bool) -> List<(Time, NodeId)> {
  events.filter(event => is_wanted(event.what)).map(event => (event.time, event.at))
}

test "a listing is relayed, and expires by each node's own clock" {
  var simulation = chain()
  expect simulation.showing_biscuit() == [0, 1, 2]
  events = simulation.run_all([:clock(1, hour), :clock(2, -hour), :wait(30 * day)])
  expect when_and_where(events, what => what is :expired(_))
    == [(14 * day - hour, 1), (14 * day, 0), (14 * day + hour, 2)]
}

test "a poster's confirmation gets back to the node that reported the adoption" {
  var simulation = chain()
  events = simulation.run_all([:act(2, :adopt("Biscuit")), :wait(60 * day)])
  due = 14 * day + 2 * hour
  expect when_and_where(events, what => what is :forgot(_)) == [(due, 0), (due, 1), (due, 2)]
}

test "a node that was cut off catches up when it's linked again" {
  var simulation = chain()
  _ = simulation.run_all([:cut(1, 2), :act(0, :adopt("Biscuit")), :wait(day)])
  expect simulation.showing_biscuit() == [2]
  _ = simulation.run(:link(1, 2, 0))
  expect simulation.showing_biscuit().is_empty()
}

test "a crashed node does nothing, and catches up when it restarts" {
  var simulation = chain()
  events = simulation.run_all([:crash(1), :act(1, :adopt("Biscuit")), :act(0, :adopt("Biscuit"))])
  expect events.map(event => event.what) is [:was_down(_), :acted(_), :missed(_, _)]
  expect simulation.showing_biscuit() == [2]
  _ = simulation.run(:restart(1))
  expect simulation.showing_biscuit().is_empty()
}

test "a withdrawal survives a crash" {
  var simulation = chain()
  _ = simulation.run_all([:act(0, :adopt("Biscuit")), :cut(1, 2), :crash(2), :restart(2)])
  events = simulation.run(:replay(2, "Biscuit", :listings))
  expect events.map(event => event.what) is [:received(_, none, :ignored(:withdrawn))]
}

test "a replay brings a listing back only if the clock is beyond its error" {
  var simulation = chain()
  excess = each(0, 1)
  events = simulation.run_all([
    :act(0, :adopt("Biscuit")),
    :clock(2, hour),
    :wait(14 * day + hour),
    :clock(2, -hour - excess),
    :replay(2, "Biscuit", :listings),
  ])
  expect events.count(event => event.what is :reappeared(_)) == excess
}

test "a listing that a clock has jumped back into expires a second time" {
  var simulation = chain()
  events = simulation.run_all([:wait(14 * day), :clock(2, -hour), :wait(day)])
  expect events.filter(event => event.at == 2).map(event => event.what)
    is [:expired(_), :unexpired(_), :expired(_), :forgot(_)]
}

test "a replay delivers the kinds of message that it names, oldest first" {
  (which, expected) = each<(Replayed, List<Status>)>(
    (:everything, [:listed, :listed, :reported, :confirmed]),
    (:listings, [:listed, :listed]),
    (:withdrawals, [:reported, :confirmed]),
  )
  var simulation = chain()
  _ = simulation.run_all([
    :act(0, :post("Mochi", day)),
    :cut(1, 2),
    :wait(hour),
    :act(0, :renew("Biscuit", 14 * day)),
    :act(1, :adopt("Biscuit")),
  ])

  var replayed = List<Status>()
  for event in simulation.run(:replay(2, "Biscuit", which)) {
    :received(record, none, _) = event.what else continue
    expect event.at == 2 and record.listing.id == biscuit
    replayed.push(record.status)
  }

  expect replayed == expected
  expect simulation.showing_biscuit() == if which is :listings { [2] } else { [] }
}

test "a node whose clock went back while it was down shows the listing again on restart" {
  var simulation = chain()
  _ = simulation.run_all([:wait(14 * day), :crash(2)])
  expect simulation.run(:clock(2, -hour)).is_empty()
  expect simulation.run(:restart(2)).map(event => event.what) is [:unexpired(_), :received(_, _, _)]

  events = simulation.run(:wait(day))
  expect when_and_where(events, what => what is :expired(_)) == [(14 * day + hour, 2)]
}

test "a node that slept through its deadlines meets them on restart" {
  var simulation = chain()
  events = simulation.run_all([:crash(2), :wait(20 * day), :restart(2)])
  expect events.filter(event => event.at == 2).map(event => event.what) is [:expired(_), :forgot(_)]
  expect when_and_where(events, what => what is :forgot(_)).last() == (20 * day, 2)
}

test "a record is forgotten before a note that's due with it" {
  var simulation = chain()

  // With the second skew the deadlines are equal, and with the first the note's is earlier.
  _ = simulation.run_all([
    :cut(1, 2),
    :clock(2, each(-3 * hour, -2 * hour, 0)),
    :act(2, :adopt("Biscuit")),
  ])
  expect simulation.run(:clock(2, 50 * day)).map(event => event.what)
    is [:forgot(_), :forgot_note(_)]
}
