// Runs a scenario, and puts what happens into words.
import unicode
import ./node { Receipt }
import ./records { Listing, NodeId, Note, Policy, Record }
import ./scenario { Action, Scenario }
import ./simulation { Happening, Simulation }
import ./times { format }

// Passes each line of the report to `print`, and returns whether every withdrawn listing stayed
// withdrawn.
pub fn run(scenario: Scenario, is_quiet: Bool, print: fn(Str)) -> Bool {
  Scenario { policy, names, steps } = scenario
  width = names.map(name => name.char_count()).max() else 0
  var simulation = Simulation(policy, names.size), reappeared_on = Set<NodeId>()
  print(describe_policy(policy))
  print("")
  for step in steps {
    for event in simulation.run(step) {
      if event.what is :reappeared(_) { reappeared_on.add(event.at) }
      if not is_worth_printing(event.what, is_quiet) { continue }
      what = describe(event.what, scenario)
      print("{format(event.time).pad_start(12)}  {names[event.at].pad_end(width)}  {what}")
    }

    if step is :show { show(simulation, names, print) }
  }

  if steps.last() != :show { show(simulation, names, print) }
  if reappeared_on.is_empty() { print("No withdrawn listing reappeared.") }

  // `Cluster.has_reappeared` is proved false if the site's clock and the poster's are good, so one
  // of them is always the cause.
  for at in reappeared_on {
    has_kept_time = simulation.cluster.sites[at].has_kept_time
    culprit = if has_kept_time { "because its poster's" } else { "whose" }
    print("A withdrawn listing reappeared on {names[at]}, {culprit} clock broke its limit.")
  }

  reappeared_on.is_empty()
}

fn is_worth_printing(what: Happening, is_quiet: Bool) -> Bool {
  match what {
    :reappeared(_) => true
    :received(_, some(_), :ignored(:old_news)) => false  // Peers send duplicates all the time.
    else => not is_quiet
  }
}

fn describe_policy(policy: Policy) -> Text {
  "Listings last up to {format(policy.lifetime)}, with up to {count_renewals(policy.renewals)}."
    + " Clocks may be off by {format(policy.clock_error)}."
}

fn describe(what: Happening, scenario: Scenario) -> Text {
  match what {
    :acted(record) => "{describe_act(record)}, {fate(record, scenario.policy)}"
    :noted(note) => {
      due = scenario.policy.forget_note_at(note)
      "notes {note.animal}'s adoption, to remember until {format(due)}"
    }
    :dropped(listing) => "drops {title(listing)}"
    :refused(action, refusal) => "can't {describe_action(action)}: {refusal.reason}"
    :was_down(action) => "can't {describe_action(action)}: it's down"
    :received(message, from, receipt) => describe_receipt(message, from, receipt, scenario)
    :missed(message, from) => "misses {describe_message(message, from, scenario.names)}: it's down"
    :expired(listing) => "stops showing {title(listing)}: it has expired"
    :unexpired(listing) => "shows {title(listing)} again: its clock went back"
    :forgot(record) => "forgets {describe_record(record)}"
    :forgot_note(note) => "forgets {note.animal}'s adoption"
    :reappeared(listing) => "SHOWS {title(listing)} AGAIN, AFTER ITS WITHDRAWAL"
  }
}

fn describe_receipt(message: Record, from: NodeId?, receipt: Receipt, scenario: Scenario) -> Text {
  subject = describe_message(message, from, scenario.names)
  match receipt {
    :ignored(why) => "ignores {subject}: {why.reason}"
    :stored(record) => {
      verb: Text = if record == message {
        "gets"
      } else if record.listing.number != message.listing.number {
        "withdraws {title(record.listing)} on"
      } else if message.is_withdrawal() {
        "confirms"
      } else {
        "withdraws"
      }

      "{verb} {subject}, {fate(record, scenario.policy)}"
    }
  }
}

fn title(listing: Listing) -> Text {
  if listing.number == 1 { listing.animal } else { "{listing.animal} ({listing.number})" }
}

fn describe_act(record: Record) -> Text {
  name = title(record.listing)
  if record.is_withdrawal() { return "withdraws {name}" }
  if record.listing.renewals > 0 { return "renews {name}" }
  if record.listing.number == 1 { return "posts {name}" }
  is_return = record.listing.stay is :returned(number, _) and number == record.listing.number
  if is_return { "relists {name} after its return" } else { "relists {name}" }
}

fn fate(record: Record, policy: Policy) -> Text {
  if record.is_withdrawal() {
    return "to remember until {format(policy.forget_at(record))}"
  }

  "to show until {format(record.listing.expires)}"
}

fn describe_action(action: Action) -> Text {
  match action {
    :post(animal, _) => "post {animal}"
    :renew(animal, _) => "renew {animal}"
    :relist(animal, _, :same_stay) => "relist {animal}"
    :relist(animal, _, :new_stay) => "return {animal}"
    :adopt(animal) => "withdraw {animal}"
    :drop(animal) => "drop {animal}"
  }
}

fn describe_message(message: Record, from: NodeId?, names: [Text]) -> Text {
  source = if from is some(sender) { names[sender] } else { "a replay" }
  "{describe_record(message)} from {source}"
}

fn describe_record(record: Record) -> Text {
  name = title(record.listing)
  match record.status {
    :listed if record.listing.renewals == 0 => "{name}'s listing"
    :listed => "{name}'s renewal {record.listing.renewals}"
    :reported => "{name}'s unconfirmed withdrawal"
    :confirmed => "{name}'s withdrawal"
  }
}

// Prints what each node is showing, and when it can forget each withdrawal and note.
fn show(simulation: Simulation, names: [Text], print: fn(Str)) {
  cluster = simulation.cluster
  print("--- At {format(cluster.now)} ---")
  for at, site in cluster.sites {
    clock = cluster.clock(at)
    is_up = simulation.is_up(at)
    warning = if site.has_kept_time { "" } else { ", which has broken its limit" }
    print("{names[at]} ({if is_up { "" } else { "down, " }}clock {format(clock)}{warning})")

    // The sort is stable, so an animal's note stays above its record.
    var rows = site.node.notes.map((_, note) => note_row(note, cluster.policy))
      + site.node.records.map((_, record) => row(record, cluster.policy, clock, is_up))
    rows.sort_by(cells => cells[0][..])
    if rows.is_empty() { print("  nothing") }
    for line in unicode.format_table(rows, []).lines() { print("  {line}") }
  }

  print("")
}

fn row(record: Record, policy: Policy, clock: Int, is_up: Bool) -> List<Text> {
  name = title(record.listing)
  if record.is_visible(clock) {
    return [
      name,
      if is_up { "visible" } else { "offline" },
      "until {format(record.listing.expires)}",
    ]
  }

  state = if record.is_withdrawal() { "withdrawn" } else { "expired" }
  [name, state, "forget at {format(policy.forget_at(record))} = {explain_deadline(record, policy)}"]
}

fn explain_deadline(record: Record, policy: Policy) -> Text {
  var terms: List<Text> = ["expiry {format(record.listing.expires)}"]
  if record.status is :reported {
    left = policy.renewals - record.listing.renewals
    terms.push("{count_renewals(left)} x {format(policy.lifetime)}")
  }

  terms.push("2 x clock error {format(policy.clock_error)}")
  terms.join(" + ")
}

fn note_row(note: Note, policy: Policy) -> List<Text> {
  terms = [
    "clock {format(note.made_at)}",
    "lifetime {format(policy.lifetime)}",
    "{count_renewals(policy.renewals)} x {format(policy.lifetime)}",
    "4 x clock error {format(policy.clock_error)}",
  ]
  [note.animal, "noted", "forget at {format(policy.forget_note_at(note))} = {terms.join(" + ")}"]
}

fn count_renewals(count: Int) -> Text { count.with_noun("renewal", "renewals") }
