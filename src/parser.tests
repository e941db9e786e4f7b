test "every kind of line is read" {
  scenario = parse("""
    # A comment, and a blank line.

    lifetime 10s
    renewals 1
    clock-error 2s
    nodes a b  # two of them
    link a b
    link b a 3s
    post a Zoë
    post b Rex 5s
    renew a Zoë
    renew b Rex 6s
    relist a Zoë
    relist b Rex 7s
    return a Zoë
    return b Rex 8s
    adopt b Zoë
    drop a Rex
    cut a b
    clock a -1s
    clock b +1m
    crash b
    restart b
    replay a Rex
    replay a Rex listings
    replay a Rex withdrawals
    wait 1h
    show
    """)
  expect scenario.policy == Policy { lifetime: 10, renewals: 1, clock_error: 2 }
  expect scenario.names == ["a", "b"]
  expect scenario.steps == [
    :link(0, 1, 0),
    :link(1, 0, 3),
    :act(0, :post("Zoë", 10)),
    :act(1, :post("Rex", 5)),
    :act(0, :renew("Zoë", 10)),
    :act(1, :renew("Rex", 6)),
    :act(0, :relist("Zoë", 10, :same_stay)),
    :act(1, :relist("Rex", 7, :same_stay)),
    :act(0, :relist("Zoë", 10, :new_stay)),
    :act(1, :relist("Rex", 8, :new_stay)),
    :act(1, :adopt("Zoë")),
    :act(0, :drop("Rex")),
    :cut(0, 1),
    :clock(0, -1),
    :clock(1, 60),
    :crash(1),
    :restart(1),
    :replay(0, "Rex", :everything),
    :replay(0, "Rex", :listings),
    :replay(0, "Rex", :withdrawals),
    :wait(3600),
    :show,
  ]
}

// The limits are for the nodes to enforce, so the parser mustn't adjust anything to fit them.
test "any number is read as it was written, whatever the policy" (policy: Policy, span: Span) {
  scenario = parse("""
    lifetime {max(policy.lifetime, 1)}s
    renewals {policy.renewals}
    clock-error {policy.clock_error}s
    nodes a b
    post b Rex {span}s
    renew a Rex {span}s
    relist a Rex {span}s
    return a Rex {span}s
    link a b {span}s
    clock a {span}s
    clock b +{span}s
    clock b -{span}s
    wait {span}s
    """)
  expect scenario.policy == Policy { ..policy, lifetime: max(policy.lifetime, 1) }
  expect scenario.steps == [
    :act(1, :post("Rex", span)),
    :act(0, :renew("Rex", span)),
    :act(0, :relist("Rex", span, :same_stay)),
    :act(0, :relist("Rex", span, :new_stay)),
    :link(0, 1, span),
    :clock(0, span),
    :clock(1, span),
    :clock(1, -span),
    :wait(span),
  ]
}

// Every printable ASCII character but the space, and one that isn't ASCII.
fn name_characters() -> List<Char> { List.filled_by(94, index => Char(u8('!' + index))) + ['é'] }

test "any name is read as it was written, and so are the words after it" {
  character = each(name_characters())
  name = each("Rex{character}", "Rex{character}2", "Rex{character}{character}2")
  comment = each("", " #", " #note#2 5s", "\t# {name}")
  scenario = parse("nodes {name} b{comment}\npost {name} {name} 3s{comment}")
  expect scenario.names == [name, "b"]
  expect scenario.steps == [:act(0, :post(name, 3))]
}

// What's wrong with a line that follows two good ones.
fn problem_with(line: Str) -> Text {
  _ = parse("nodes a b\npost a Rex\n{line}") catch e {
    expect e.number == 3
    return e.problem
  }

  "nothing"
}

test "a mistake is reported with its line" {
  expect problem_with("dance") == "unknown command: dance"
  expect problem_with("adopt a") == "expected: adopt NODE ANIMAL"
  expect problem_with("drop a") == "expected: drop NODE ANIMAL"
  expect problem_with("drop a Rex 1d") == "expected: drop NODE ANIMAL"
  expect problem_with("drop a Rix") == "no earlier line posts Rix"
  expect problem_with("relist a") == "expected: relist NODE ANIMAL [SPAN]"
  expect problem_with("relist a Rix") == "no earlier line posts Rix"
  expect problem_with("return a Rex 1d 1d") == "expected: return NODE ANIMAL [SPAN]"
  expect problem_with("return a Rix") == "no earlier line posts Rix"
  expect problem_with("crash c") == "no earlier line declares the node c"
  expect problem_with("adopt a Rix") == "no earlier line posts Rix"
  expect problem_with("post b Rex") == "there's already a listing named Rex"
  expect problem_with("nodes c a") == "there's already a node named a"
  expect problem_with("nodes \u{1b}[2J") == "a name can't have control characters"
  expect problem_with("link a a") == "a link needs two different nodes"
  expect problem_with("cut a a") == "a link needs two different nodes"
  expect problem_with("renewals 5") == "renewals has to come before the first step"
  expect problem_with("lifetime 1d") == "lifetime has to come before the first step"
  expect problem_with("clock-error 1d") == "clock-error has to come before the first step"
  expect problem_with("wait -1d")
    == "expected a span such as 14d or 1h30m, up to 100000d, but found -1d"
}

fn is_unicode_space(code: Int) -> Bool {
  code is 0xa0 | 0x1680 | 0x2000..=0x200a | 0x202f | 0x205f | 0x3000
}

test "a name is refused for having a space exactly when it has a Unicode space" {
  for code in 0x80..=0xffff {
    character = Char.of(u32(code)) else continue
    expected = if is_unicode_space(code) {
      "a name can't have a space in it"
    } else if character.is_unsafe_to_print() {
      "a name can't have control characters"
    } else {
      "nothing"
    }

    expect problem_with("nodes c{character}d") == expected
  }
}

test "every line that names a node or an animal refuses a space, anywhere in the name" {
  line = each(
    "nodes c ?",
    "post a ?",
    "post ? Tofu",
    "renew a ?",
    "relist a ?",
    "return a ?",
    "adopt a ?",
    "drop a ?",
    "replay a ?",
    "link a ?",
    "cut ? b",
    "clock ? 1s",
    "crash ?",
    "restart ?",
  )
  name = each("\u{a0}", "\u{2003}Rex", "b\u{202f}", "Rex\u{3000}3d")
  expect problem_with(line.replace("?", name)) == "a name can't have a space in it"
  expect problem_with("show # {name}") == "nothing"
}

test "a file from Windows is read, with its byte-order mark and line endings" {
  expect parse("\u{feff}nodes a\r\ncrash a\r\n") == parse("nodes a\ncrash a\n")
}

test "LF, CRLF and CR each end one line, in any mix" {
  var text = ""
  for line in ["# A comment", "nodes a", " ", "crash a # another"] {
    text.add(line + each("\n", "\r\n", "\r"))
  }

  expect parse("{text}show").steps == [:crash(0), :show]
  expect parse("{text}dance") fails BadLine { number: 5, .. }
  expect parse("{text}{each("\r\n", "\r")}dance") fails BadLine { number: 6, .. }
}

test "a policy has to be in range" {
  expect parse(each("lifetime 0s", "renewals -1", "renewals 1000001")) fails BadLine {
    number: 1,
    ..,
  }
}

const vocabulary: List<Text> = [
  "nodes", "post", "link", "clock", "replay", "lifetime", "a", "b", "1d", "-", "é", "#", "\n",
]

test "no jumble of words makes the parser panic" (picks: List<u8>) {
  words = picks.map(pick => vocabulary[Int(pick) % vocabulary.size])
  _ = parse("nodes a b\n{words.join(" ")}") catch e { expect e.number >= 2 }
}
