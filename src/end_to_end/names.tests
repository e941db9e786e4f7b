// Names, comments and line endings in a scenario's text.
import server/scenarios { CommandResult, run_command }
import ./helpers { expect_report, with_scenario }

test "a name can have a # in it" with scenarios {
  scenario =
    "#Two dogs with one name\nnodes a\npost a Rex#2 3d #the second\npost a Rex\t# the first\n"
  expected = """
    Listings last up to 14d, with up to 3 renewals. Clocks may be off by 1h.

              0s  a  posts Rex#2, to show until 3d
              0s  a  posts Rex, to show until 14d
    --- At 0s ---
    a (clock 0s)
      Rex    visible  until 14d
      Rex#2  visible  until 3d

    No withdrawn listing reappeared.

    """
  expect_report(scenario, expected)
}

test "a file with bare CR line endings is run" with scenarios {
  scenario = "# One dog\rnodes a\rpost a Rex 3d\r"
  expected = """
    Listings last up to 14d, with up to 3 renewals. Clocks may be off by 1h.

              0s  a  posts Rex, to show until 3d
    --- At 0s ---
    a (clock 0s)
      Rex  visible  until 3d

    No withdrawn listing reappeared.

    """
  expect_report(scenario, expected)
}

test "a no-break space before a span makes the scenario unreadable" with scenarios {
  with_scenario("nodes s\npost s Tofu\u{a0}3d\n", () => {
    stderr = "listings: line 2: a name can't have a space in it\n"
    expect run_command("run in") == CommandResult { exit_code: 2, stderr }
  })
}

test "a comment can have any space in it, and names are compared exactly" with scenarios {
  scenario = """
    nodes s h p # pasted\u{a0}from\u{3000}a letter
    post s Tofu\t3d
    post s Zo\u{eb}
    post h Zoe\u{308}
    post p a\u{200c}b
    """
  expected = """
    Listings last up to 14d, with up to 3 renewals. Clocks may be off by 1h.

              0s  s  posts Tofu, to show until 3d
              0s  s  posts Zo\u{eb}, to show until 14d
              0s  h  posts Zoe\u{308}, to show until 14d
              0s  p  posts a\u{200c}b, to show until 14d
    --- At 0s ---
    s (clock 0s)
      Tofu  visible  until 3d
      Zo\u{eb}   visible  until 14d
    h (clock 0s)
      Zoe\u{308}  visible  until 14d
    p (clock 0s)
      a\u{200c}b  visible  until 14d

    No withdrawn listing reappeared.

    """
  expect_report(scenario, expected)
}
