// Reads a scenario's text. README.md describes the format.
import ./cluster { Skew }
import ./records { NodeId, Policy, Renewals, max_renewals }
import ./scenario { Scenario, Step }
import ./times { Span, day, hour, max_span }

pub data BadLine { number: Int, problem: Text }

type Problem { text: Text }

type Parser {
  policy: Policy = Policy { lifetime: 14 * day, renewals: 3, clock_error: hour },
  nodes: Set<Text> = Set(),
  animals: Set<Text> = Set(),
  steps: List<Step> = [],
}

pub fn parse(text: Str) -> Scenario {
  var parser = Parser {}
  plain = text.trim_prefix("\u{feff}").replace("\r\n", "\n").replace("\r", "\n")
  for index, line in plain.lines() {
    parser.read_line(line) catch e { fail BadLine { number: index + 1, problem: e.text } }
  }

  Scenario { policy: parser.policy, names: parser.nodes.keys(), steps: parser.steps }
}

fn Parser.read_line(edit self, line: Str) {
  var words = line.words().list()
  if words.find_where(word => word.starts_with("#")) is some(comment) { words.truncate(comment) }
  match words {
    [] => {}
    ["lifetime" | "renewals" | "clock-error", ..] if not @steps.is_empty() => {
      fail Problem { text: "{words[0]} has to come before the first step" }
    }
    ["lifetime", span] => {
      @policy.lifetime = read_span(span)
      if @policy.lifetime == 0 { fail Problem { text: "the longest lifetime can't be zero" } }
    }
    ["renewals", count] => @policy.renewals = read_renewals(count)
    ["clock-error", span] => @policy.clock_error = read_span(span)
    ["nodes", _, ..] => for name in words[1..] { add_name(edit @nodes, name, "a node") }
    else => {
      step = @read_step(words)
      @steps.push(step)
    }
  }
}

fn Parser.read_step(edit self, words: [Str]) -> Step {
  if words is ["post", _, animal, ..] { add_name(edit @animals, animal, "a listing") }
  match words {
    ["post", at, animal] => :act(@node(at), :post(animal, @policy.lifetime))
    ["post", at, animal, span] => :act(@node(at), :post(animal, read_span(span)))
    ["renew", at, animal] => :act(@node(at), :renew(@animal(animal), @policy.lifetime))
    ["renew", at, animal, span] => :act(@node(at), :renew(@animal(animal), read_span(span)))
    ["relist", at, animal] =>
      :act(@node(at), :relist(@animal(animal), @policy.lifetime, :same_stay))
    ["relist", at, animal, span] =>
      :act(@node(at), :relist(@animal(animal), read_span(span), :same_stay))
    ["return", at, animal] => :act(@node(at), :relist(@animal(animal), @policy.lifetime, :new_stay))
    ["return", at, animal, span] =>
      :act(@node(at), :relist(@animal(animal), read_span(span), :new_stay))
    ["adopt", at, animal] => :act(@node(at), :adopt(@animal(animal)))
    ["drop", at, animal] => :act(@node(at), :drop(@animal(animal)))
    ["link" | "cut", a, b, ..] if a == b => fail Problem {
      text: "a link needs two different nodes",
    }
    ["link", a, b] => :link(@node(a), @node(b), 0)
    ["link", a, b, delay] => :link(@node(a), @node(b), read_span(delay))
    ["cut", a, b] => :cut(@node(a), @node(b))
    ["clock", at, skew] => :clock(@node(at), read_skew(skew))
    ["crash", at] => :crash(@node(at))
    ["restart", at] => :restart(@node(at))
    ["replay", to, animal] => :replay(@node(to), @animal(animal), :everything)
    ["replay", to, animal, "listings"] => :replay(@node(to), @animal(animal), :listings)
    ["replay", to, animal, "withdrawals"] => :replay(@node(to), @animal(animal), :withdrawals)
    ["wait", span] => :wait(read_span(span))
    ["show"] => :show
    else => {
      form = usage(words[0]) else fail Problem { text: "unknown command: {words[0]}" }
      fail Problem { text: "expected: {form}" }
    }
  }
}

table usage(command: Str) -> Str? {
  "lifetime"    => "lifetime SPAN"
  "renewals"    => "renewals COUNT"
  "clock-error" => "clock-error SPAN"
  "nodes"       => "nodes NAME..."
  "post"        => "post NODE ANIMAL [SPAN]"
  "renew"       => "renew NODE ANIMAL [SPAN]"
  "relist"      => "relist NODE ANIMAL [SPAN]"
  "return"      => "return NODE ANIMAL [SPAN]"
  "adopt"       => "adopt NODE ANIMAL"
  "drop"        => "drop NODE ANIMAL"
  "link"        => "link NODE NODE [SPAN]"
  "cut"         => "cut NODE NODE"
  "clock"       => "clock NODE [+|-]SPAN"
  "crash"       => "crash NODE"
  "restart"     => "restart NODE"
  "replay"      => "replay NODE ANIMAL [listings|withdrawals]"
  "wait"        => "wait SPAN"
  "show"        => "show"
  else          => none
}

fn Parser.node(self, name: Str) -> NodeId {
  @nodes.position(name) else {
    refuse_spaces(name)
    fail Problem { text: "no earlier line declares the node {name}" }
  }
}

fn Parser.animal(self, name: Str) -> Text {
  if not @animals.has(name) {
    refuse_spaces(name)
    fail Problem { text: "no earlier line posts {name}" }
  }

  name
}

fn add_name(edit names: Set<Text>, name: Str, kind: Str) {
  if name.chars.any(c => c.is_unsafe_to_print()) {
    fail Problem { text: "a name can't have control characters" }
  }

  refuse_spaces(name)
  if not names.add(name) { fail Problem { text: "there's already {kind} named {name}" } }
}

// A pasted no-break space looks like the gap between two words, but doesn't split them. Unicode's
// line breaks count as control characters here.
fn refuse_spaces(name: Str) {
  if name.chars.any(c => c.is_space() and not c.is_unsafe_to_print()) {
    fail Problem { text: "a name can't have a space in it" }
  }
}

fn read_span(word: Str) -> Span {
  times.parse_span(word) else fail Problem {
    text: "expected a span such as 14d or 1h30m, up to {times.format(max_span)}, but found {word}",
  }
}

fn read_skew(word: Str) -> Skew {
  if word.strip_prefix("-") is some(span) {
    -read_span(span)
  } else {
    read_span(word.trim_prefix("+"))
  }
}

fn read_renewals(word: Str) -> Renewals {
  if word.parse_digits(10) is some(number) and Renewals.of(number) is some(count) { return count }
  fail Problem { text: "expected a count from 0 to {max_renewals}, but found {word}" }
}
