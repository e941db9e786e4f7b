// Whole random scenarios, from their text to their events.
import ./parser
import ./records { AnimalId, NodeId, Record }
import ./simulation { Simulation }

type FewNodes = Int where 2 <= it <= 6

fn Simulation.visible(self, at: NodeId) -> Set<Record> {
  held = @cluster.sites[at].node.records.values()
  Set.of(held.filter(record => record.is_visible(@cluster.clock(at))))
}

// Finds reappearances from the adoptions and messages alone, and checks that the simulation
// reported each one.
fn has_reappearance(options: Options) -> Bool {
  scenario = parser.parse(generate(options))
  var simulation = Simulation(scenario.policy, options.nodes)
  var heard = Set<(NodeId, AnimalId)>(), reported = Set<(NodeId, AnimalId)>()
  for step in scenario.steps {
    for event in simulation.run(step) {
      match event.what {
        :acted(record) | :received(record, _, _) if record.is_withdrawal() => {
          heard.add((event.at, record.listing.id))
        }
        :noted(note) => { heard.add((event.at, note.id)) }
        :reappeared(listing) => { reported.add((event.at, listing.id)) }
        else => {}
      }
    }

    for (at, id) in heard {
      if simulation.is_up(at)
          and simulation.cluster.sites[at].node.shows(id, simulation.cluster.clock(at)) {
        expect reported.has((at, id))
      }
    }
  }

  expect heard.has_all(reported)
  not reported.is_empty()
}

test "a scenario posts one listing a day, and its clocks are good" (seed: Int, nodes: FewNodes) {
  scenario = parser.parse(generate(Options { seed, nodes, days: 30 }))
  expect scenario.steps.count(step => step is :act(_, :post(_, _))) == 30
  for step in scenario.steps {
    if step is :clock(_, skew) { expect skew.abs() <= scenario.policy.clock_error }
  }
}

test "nothing reappears with good clocks" (seed: Int, nodes: FewNodes) {
  expect not has_reappearance(Options { seed, nodes })
}

// This goes by what the staff asked for, and not by what their site answered.
test "with good clocks, a site never shows an animal once its staff say that it's adopted" (
  seed: Int,
  nodes: FewNodes,
) {
  scenario = parser.parse(generate(Options { seed, nodes }))
  var simulation = Simulation(scenario.policy, nodes), adopted = Set<(NodeId, Text)>()
  for step in scenario.steps {
    if step is :act(at, :adopt(animal)) and simulation.is_up(at) { adopted.add((at, animal)) }
    _ = simulation.run(step)
    for at in 0..nodes {
      for record in simulation.visible(at) { expect not adopted.has((at, record.listing.animal)) }
    }
  }
}

test "with broken clocks some listings reappear, and each is reported" {
  var found = 0
  for seed in 1..=20 {
    if has_reappearance(Options { seed, broken_clocks: true }) { found += 1 }
  }

  expect found > 0
}

test "once the network heals, all nodes agree, and in the end they forget everything" (
  seed: Int,
  nodes: FewNodes,
) {
  scenario = parser.parse(generate(Options { seed, nodes }))
  var simulation = Simulation(scenario.policy, nodes)
  for step in scenario.steps { _ = simulation.run(step) }
  for at in 0..nodes {
    _ = simulation.run(:clock(at, 0))
    _ = simulation.run(:restart(at))
  }

  for at in 1..nodes { _ = simulation.run(:link(at - 1, at, 0)) }
  for at in 1..nodes { expect simulation.visible(at) == simulation.visible(0) }

  // This is four lifetimes, the poster's clock error, and twice the mirror's.
  _ = simulation.run(:wait(56 * day + 3 * hour))
  expect simulation.cluster.sites.all(site => site.node.records.is_empty())

  // A note is kept for four times the clock error, and its clock may since have gone back by one.
  _ = simulation.run(:wait(2 * hour))
  expect simulation.cluster.sites.all(site => site.node.notes.is_empty())
}
