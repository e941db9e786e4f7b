// These tests run the real main on a simulated machine.
import server/scenarios { CommandResult, run_command, write_file }

const adoption: [u8] = embed "../scenarios/adoption.txt"
const broken_clock: [u8] = embed "../scenarios/broken-clock.txt"
const late_messages: [u8] = embed "../scenarios/late-messages.txt"
const readme: [u8] = embed "../README.md"

// Runs a test's commands on a machine whose file "in" holds the scenario.
fn with_scenario(text: [u8], scene: fn()) {
  scenarios.run(main, autostart: false, () => {
    write_file("in", text)
    scene()
  })
}

test "an adoption through a partner, from start to finish" with scenarios {
  expected = """
    Listings last up to 14d, with up to 2 renewals. Clocks may be off by 1h.

              0s  shelter  posts Biscuit, to show until 14d
              0s  partner  gets Biscuit's listing from shelter, to show until 14d
              3d  partner  withdraws Biscuit, to remember until 42d2h
              3d  partner  notes Biscuit's adoption, to remember until 45d4h
             13d  shelter  renews Biscuit, to show until 27d
    --- At 13d ---
    shelter (clock 13d)
      Biscuit  visible  until 27d
    partner (clock 13d)
      Biscuit  noted      forget at 45d4h = clock 3d + lifetime 14d + 2 renewals x 14d + 4 x clock error 1h
      Biscuit  withdrawn  forget at 42d2h = expiry 14d + 2 renewals x 14d + 2 x clock error 1h

             13d  partner  ignores Biscuit's renewal 1 from shelter: it remembers the withdrawal
             13d  shelter  confirms Biscuit's unconfirmed withdrawal from partner, to remember until 27d2h
             13d  partner  gets Biscuit's withdrawal from shelter, to remember until 27d2h
           27d1h  partner  forgets Biscuit's withdrawal
           27d1h  partner  ignores Biscuit's listing from a replay: it has expired
           27d1h  partner  ignores Biscuit's renewal 1 from a replay: it has expired
    --- At 27d1h ---
    shelter (clock 27d1h)
      Biscuit  withdrawn  forget at 27d2h = expiry 27d + 2 x clock error 1h
    partner (clock 27d)
      Biscuit  noted  forget at 45d4h = clock 3d + lifetime 14d + 2 renewals x 14d + 4 x clock error 1h

    No withdrawn listing reappeared.

    """
  with_scenario(adoption, () => {
    expect run_command("run in") == CommandResult { stdout: expected }
  })
}

test "a reappearance is printed even in a quiet run, which exits with 1" with scenarios {
  expected = """
    Listings last up to 14d, with up to 3 renewals. Clocks may be off by 1h.

           14d1h  mirror   SHOWS Biscuit AGAIN, AFTER ITS WITHDRAWAL
    --- At 14d1h ---
    shelter (clock 14d1h)
      Biscuit  withdrawn  forget at 14d2h = expiry 14d + 2 x clock error 1h
    mirror (clock 13d23h59m59s, which has broken its limit)
      Biscuit  visible  until 14d

    A withdrawn listing reappeared on mirror, whose clock broke its limit.

    """
  with_scenario(broken_clock, () => {
    expect run_command("run in -q") == CommandResult { exit_code: 1, stdout: expected }
  })
}

test "refusals, crashes and late messages are explained" with scenarios {
  with_scenario(late_messages, () => {
    output = run_command("run in").stdout
    expect output.contains(" 1d  hub     can't renew Pepper: only its poster can\n")
    expect output.contains(" 1d5m  hub     misses Mochi's withdrawal from foster: it's down\n")
    expect output.contains("hub (down, clock 3d)\n  Mochi   offline  until 14d\n")
    expect output.contains(" 21d  mirror  ignores Pepper's listing from foster: it has expired\n")
  })
}

test "a step that breaks the rules is refused with its reason, and the run goes on" with scenarios {
  scenario = """
    renewals 1
    nodes shelter mirror
    post shelter Rex 14d1s
    renew shelter Rex
    replay mirror Rex
    post shelter Olive 1d
    post shelter Tofu 2d
    adopt mirror Tofu
    renew shelter Tofu 14d1s
    renew shelter Tofu 0s
    renew shelter Tofu 2d
    renew shelter Tofu 14d
    wait 1d
    renew shelter Olive
    renew shelter Tofu
    adopt shelter Tofu
    adopt shelter Tofu
    crash mirror
    post mirror Mochi
    """
  bad_lifetime = "a lifetime must be above zero, and at most the longest lifetime"
  expected = """
    Listings last up to 14d, with up to 1 renewal. Clocks may be off by 1h.

              0s  shelter  can't post Rex: {bad_lifetime}
              0s  shelter  can't renew Rex: it has no such listing
              0s  shelter  posts Olive, to show until 1d
              0s  shelter  posts Tofu, to show until 2d
              0s  mirror   notes Tofu's adoption, to remember until 28d4h
              0s  shelter  can't renew Tofu: {bad_lifetime}
              0s  shelter  can't renew Tofu: {bad_lifetime}
              0s  shelter  can't renew Tofu: the listing already lasts that long
              0s  shelter  renews Tofu, to show until 14d
              1d  shelter  stops showing Olive: it has expired
              1d  shelter  can't renew Olive: the listing has expired
              1d  shelter  can't renew Tofu: no renewals are left
              1d  shelter  withdraws Tofu, to remember until 14d2h
              1d  shelter  can't withdraw Tofu: the listing was withdrawn
              1d  mirror   can't post Mochi: it's down
    --- At 1d ---
    shelter (clock 1d)
      Olive  expired    forget at 1d2h = expiry 1d + 2 x clock error 1h
      Tofu   withdrawn  forget at 14d2h = expiry 14d + 2 x clock error 1h
    mirror (down, clock 1d)
      Tofu  noted  forget at 28d4h = clock 0s + lifetime 14d + 1 renewal x 14d + 4 x clock error 1h

    No withdrawn listing reappeared.

    """
  with_scenario(scenario, () => {
    expect run_command("run in") == CommandResult { stdout: expected }
  })
}

test "a report lists animals by name, and hides old news unless it was replayed" with scenarios {
  scenario = """
    nodes shelter mirror
    link shelter mirror
    post shelter Tofu 1d
    post shelter Rex 1d
    renew shelter Rex 2d
    restart mirror
    replay mirror Tofu
    cut shelter mirror
    adopt mirror Rex
    wait 1d
    clock mirror -1s
    show
    """
  expected = """
    Listings last up to 14d, with up to 3 renewals. Clocks may be off by 1h.

              0s  shelter  posts Tofu, to show until 1d
              0s  mirror   gets Tofu's listing from shelter, to show until 1d
              0s  shelter  posts Rex, to show until 1d
              0s  mirror   gets Rex's listing from shelter, to show until 1d
              0s  shelter  renews Rex, to show until 2d
              0s  mirror   gets Rex's renewal 1 from shelter, to show until 2d
              0s  mirror   ignores Tofu's listing from a replay: it knows that already
              0s  mirror   withdraws Rex, to remember until 30d2h
              0s  mirror   notes Rex's adoption, to remember until 56d4h
              1d  shelter  stops showing Tofu: it has expired
              1d  mirror   stops showing Tofu: it has expired
              1d  mirror   shows Tofu again: its clock went back
    --- At 1d ---
    shelter (clock 1d)
      Rex   visible  until 2d
      Tofu  expired  forget at 1d2h = expiry 1d + 2 x clock error 1h
    mirror (clock 23h59m59s)
      Rex   noted      forget at 56d4h = clock 0s + lifetime 14d + 3 renewals x 14d + 4 x clock error 1h
      Rex   withdrawn  forget at 30d2h = expiry 2d + 2 renewals x 14d + 2 x clock error 1h
      Tofu  visible    until 1d

    No withdrawn listing reappeared.

    """
  with_scenario(scenario, () => {
    expect run_command("run in") == CommandResult { stdout: expected }
  })
}

test "a reappearance is reported once, against the node whose clock caused it" with scenarios {
  scenario = """
    nodes shelter mirror bystander
    link shelter mirror
    post shelter Rex 1d
    cut shelter mirror
    adopt mirror Rex
    clock mirror +57d
    clock mirror 0s
    link shelter mirror
    renew shelter Rex
    """
  with_scenario(scenario, () => {
    output = run_command("run in")
    expect output.exit_code == 1
    expect output.stdout.count("SHOWS Rex AGAIN") == 1
    expect output.stdout.ends_with(
      "\n\nA withdrawn listing reappeared on mirror, whose clock broke its limit.\n"
    )
  })
}

test "a scenario that can't be read exits with 2, before any of it runs" with scenarios {
  with_scenario([0xff], () => {
    expect run_command("run in")
      == CommandResult { exit_code: 2, stderr: "listings: the scenario isn't UTF-8\n" }
    expect run_command("run x")
      == CommandResult { exit_code: 2, stderr: "listings: \"x\": no such file or folder\n" }
    expect run_command("run -", input: "show\nwait\n")
      == CommandResult { exit_code: 2, stderr: "listings: line 2: expected: wait SPAN\n" }
  })
}

test "a generated scenario depends on its seed, and runs" with scenarios {
  with_scenario("", () => {
    text = run_command("generate --seed 7 --days 5").stdout
    expect run_command("generate --seed 7 --days 5").stdout == text
    expect run_command("generate --seed 8 --days 5").stdout != text
    expect run_command("run -", input: text).stdout.ends_with("No withdrawn listing reappeared.\n")
    expect run_command("generate --nodes 1").exit_code == 2
  })
}

test "a site whose copy lapsed while it was cut off can still record an adoption" with scenarios {
  scenario = """
    nodes shelter partner
    link shelter partner
    post shelter Rex
    cut shelter partner
    wait 13d
    renew shelter Rex
    wait 7d
    adopt partner Rex
    show
    wait 1d
    link shelter partner
    """
  expected = """
    Listings last up to 14d, with up to 3 renewals. Clocks may be off by 1h.

              0s  shelter  posts Rex, to show until 14d
              0s  partner  gets Rex's listing from shelter, to show until 14d
             13d  shelter  renews Rex, to show until 27d
             14d  partner  stops showing Rex: it has expired
           14d2h  partner  forgets Rex's listing
             20d  partner  notes Rex's adoption, to remember until 76d4h
    --- At 20d ---
    shelter (clock 20d)
      Rex  visible  until 27d
    partner (clock 20d)
      Rex  noted  forget at 76d4h = clock 20d + lifetime 14d + 3 renewals x 14d + 4 x clock error 1h

             21d  partner  withdraws Rex's renewal 1 from shelter, to remember until 55d2h
             21d  shelter  confirms Rex's unconfirmed withdrawal from partner, to remember until 27d2h
             21d  partner  gets Rex's withdrawal from shelter, to remember until 27d2h
    --- At 21d ---
    shelter (clock 21d)
      Rex  withdrawn  forget at 27d2h = expiry 27d + 2 x clock error 1h
    partner (clock 21d)
      Rex  noted      forget at 76d4h = clock 20d + lifetime 14d + 3 renewals x 14d + 4 x clock error 1h
      Rex  withdrawn  forget at 27d2h = expiry 27d + 2 x clock error 1h

    No withdrawn listing reappeared.

    """
  with_scenario(scenario, () => {
    expect run_command("run in") == CommandResult { stdout: expected }
  })
}

test "a note lasts until a listing has expired on the slowest good clock" with scenarios {
  scenario = """
    renewals 0
    nodes shelter partner
    link shelter partner 30d
    wait 1d
    clock shelter +1h
    clock partner -1h
    post shelter Rex
    adopt partner Rex
    clock partner +1h
    wait 14d1h59m59s
    show
    wait 1s
    clock partner -1h
    replay partner Rex
    """
  expected = """
    Listings last up to 14d, with up to 0 renewals. Clocks may be off by 1h.

              1d  shelter  posts Rex, to show until 15d1h
              1d  partner  notes Rex's adoption, to remember until 15d3h
             15d  shelter  stops showing Rex: it has expired
    --- At 15d1h59m59s ---
    shelter (clock 15d2h59m59s)
      Rex  expired  forget at 15d3h = expiry 15d1h + 2 x clock error 1h
    partner (clock 15d2h59m59s)
      Rex  noted  forget at 15d3h = clock 23h + lifetime 14d + 0 renewals x 14d + 4 x clock error 1h

           15d2h  shelter  forgets Rex's listing
           15d2h  partner  forgets Rex's adoption
           15d2h  partner  ignores Rex's listing from a replay: it has expired
    --- At 15d2h ---
    shelter (clock 15d3h)
      nothing
    partner (clock 15d1h)
      nothing

    No withdrawn listing reappeared.

    """
  with_scenario(scenario, () => {
    expect run_command("run in") == CommandResult { stdout: expected }
  })
}

test "a second note replaces the first and survives a crash, but a poster or a refused post has none"
    with scenarios {
  scenario = """
    nodes shelter partner foster
    post shelter Rex 1d
    post shelter Tom 15d
    link partner foster
    wait 2d
    adopt shelter Rex
    adopt partner Tom
    adopt partner Rex
    wait 1d
    adopt partner Rex
    crash partner
    restart partner
    """
  expected = """
    Listings last up to 14d, with up to 3 renewals. Clocks may be off by 1h.

              0s  shelter  posts Rex, to show until 1d
              0s  shelter  can't post Tom: a lifetime must be above zero, and at most the longest lifetime
              1d  shelter  stops showing Rex: it has expired
            1d2h  shelter  forgets Rex's listing
              2d  shelter  can't withdraw Rex: it has no such listing
              2d  partner  can't withdraw Tom: it has no such listing
              2d  partner  notes Rex's adoption, to remember until 58d4h
              3d  partner  notes Rex's adoption, to remember until 59d4h
    --- At 3d ---
    shelter (clock 3d)
      nothing
    partner (clock 3d)
      Rex  noted  forget at 59d4h = clock 3d + lifetime 14d + 3 renewals x 14d + 4 x clock error 1h
    foster (clock 3d)
      nothing

    No withdrawn listing reappeared.

    """
  with_scenario(scenario, () => {
    expect run_command("run in") == CommandResult { stdout: expected }
  })
}

test "an expired listing leaves a note alone, and so does a withdrawal" with scenarios {
  scenario = """
    nodes shelter partner
    link shelter partner
    post shelter Rex
    cut shelter partner
    wait 13d
    renew shelter Rex
    wait 7d
    adopt partner Rex
    replay partner Rex
    adopt shelter Rex
    show
    link shelter partner
    """
  expected = """
    Listings last up to 14d, with up to 3 renewals. Clocks may be off by 1h.

              0s  shelter  posts Rex, to show until 14d
              0s  partner  gets Rex's listing from shelter, to show until 14d
             13d  shelter  renews Rex, to show until 27d
             14d  partner  stops showing Rex: it has expired
           14d2h  partner  forgets Rex's listing
             20d  partner  notes Rex's adoption, to remember until 76d4h
             20d  partner  ignores Rex's listing from a replay: it has expired
             20d  shelter  withdraws Rex, to remember until 27d2h
    --- At 20d ---
    shelter (clock 20d)
      Rex  withdrawn  forget at 27d2h = expiry 27d + 2 x clock error 1h
    partner (clock 20d)
      Rex  noted  forget at 76d4h = clock 20d + lifetime 14d + 3 renewals x 14d + 4 x clock error 1h

             20d  partner  gets Rex's withdrawal from shelter, to remember until 27d2h
    --- At 20d ---
    shelter (clock 20d)
      Rex  withdrawn  forget at 27d2h = expiry 27d + 2 x clock error 1h
    partner (clock 20d)
      Rex  noted      forget at 76d4h = clock 20d + lifetime 14d + 3 renewals x 14d + 4 x clock error 1h
      Rex  withdrawn  forget at 27d2h = expiry 27d + 2 x clock error 1h

    No withdrawn listing reappeared.

    """
  with_scenario(scenario, () => {
    expect run_command("run in") == CommandResult { stdout: expected }
  })
}

test "a listing that arrives after its note is withdrawn, and every peer is told" with scenarios {
  scenario = """
    nodes shelter partner foster
    link shelter partner 2d
    link partner foster
    post shelter Rex
    wait 1d
    adopt partner Rex
    wait 1d
    show
    wait 2d
    """
  expected = """
    Listings last up to 14d, with up to 3 renewals. Clocks may be off by 1h.

    --- At 2d ---
    shelter (clock 2d)
      Rex  visible  until 14d
    partner (clock 2d)
      Rex  noted      forget at 57d4h = clock 1d + lifetime 14d + 3 renewals x 14d + 4 x clock error 1h
      Rex  withdrawn  forget at 56d2h = expiry 14d + 3 renewals x 14d + 2 x clock error 1h
    foster (clock 2d)
      Rex  withdrawn  forget at 56d2h = expiry 14d + 3 renewals x 14d + 2 x clock error 1h

    --- At 4d ---
    shelter (clock 4d)
      Rex  withdrawn  forget at 14d2h = expiry 14d + 2 x clock error 1h
    partner (clock 4d)
      Rex  noted      forget at 57d4h = clock 1d + lifetime 14d + 3 renewals x 14d + 4 x clock error 1h
      Rex  withdrawn  forget at 56d2h = expiry 14d + 3 renewals x 14d + 2 x clock error 1h
    foster (clock 4d)
      Rex  withdrawn  forget at 56d2h = expiry 14d + 3 renewals x 14d + 2 x clock error 1h

    No withdrawn listing reappeared.

    """
  with_scenario(scenario, () => {
    expect run_command("run in --quiet") == CommandResult { stdout: expected }
  })
}

test "a reappearance after a note is blamed on the poster's clock, if the site's was good"
    with scenarios {
  scenario = """
    nodes shelter partner
    link shelter partner
    clock shelter +100d
    post shelter Rex
    adopt partner Rex
    wait 101d
    replay partner Rex
    """
  expected = """
    Listings last up to 14d, with up to 3 renewals. Clocks may be off by 1h.

            101d  partner  SHOWS Rex AGAIN, AFTER ITS WITHDRAWAL
    --- At 101d ---
    shelter (clock 201d, which has broken its limit)
      nothing
    partner (clock 101d)
      Rex  visible  until 114d

    A withdrawn listing reappeared on partner, because its poster's clock broke its limit.

    """
  with_scenario(scenario, () => {
    expect run_command("run in --quiet") == CommandResult { exit_code: 1, stdout: expected }
  })
}

test "each site where a noted listing reappeared is judged by its own clock" with scenarios {
  scenario = """
    nodes shelter steady jumpy
    link shelter steady
    clock shelter +100d
    post shelter Rex
    adopt steady Rex
    adopt jumpy Rex
    clock jumpy +57d
    clock jumpy 0s
    wait 101d
    replay jumpy Rex
    replay steady Rex
    """
  closing_lines = """
    A withdrawn listing reappeared on jumpy, whose clock broke its limit.
    A withdrawn listing reappeared on steady, because its poster's clock broke its limit.

    """
  with_scenario(scenario, () => {
    output = run_command("run in")
    expect output.exit_code == 1
    expect output.stdout.ends_with("\n\n{closing_lines}")
  })
}

test "a name can have a # in it" with scenarios {
  scenario =
    "#Two dogs with one name\nnodes a\npost a Rex#2 3d #the second\npost a Rex\t# the first\n"
  expected = """
    Listings last up to 14d, with up to 3 renewals. Clocks may be off by 1h.

              0s  a  posts Rex#2, to show until 3d
              0s  a  posts Rex, to show until 14d
    --- At 0s ---
    a (clock 0s)
      Rex    visible  until 14d
      Rex#2  visible  until 3d

    No withdrawn listing reappeared.

    """
  with_scenario(scenario, () => {
    expect run_command("run in") == CommandResult { stdout: expected }
  })
}

test "a file with bare CR line endings is run" with scenarios {
  scenario = "# One dog\rnodes a\rpost a Rex 3d\r"
  expected = """
    Listings last up to 14d, with up to 3 renewals. Clocks may be off by 1h.

              0s  a  posts Rex, to show until 3d
    --- At 0s ---
    a (clock 0s)
      Rex  visible  until 3d

    No withdrawn listing reappeared.

    """
  with_scenario(scenario, () => {
    expect run_command("run in") == CommandResult { stdout: expected }
  })
}

test "an animal is relisted when its renewals run out, and has them all again" with scenarios {
  scenario = """
    renewals 1
    nodes shelter partner
    link shelter partner
    post shelter Rex
    wait 13d
    renew shelter Rex
    wait 13d
    renew shelter Rex
    relist shelter Rex 7d
    show
    wait 6d
    renew shelter Rex
    adopt partner Rex
    """
  expected = """
    Listings last up to 14d, with up to 1 renewal. Clocks may be off by 1h.

              0s  shelter  posts Rex, to show until 14d
              0s  partner  gets Rex's listing from shelter, to show until 14d
             13d  shelter  renews Rex, to show until 27d
             13d  partner  gets Rex's renewal 1 from shelter, to show until 27d
             26d  shelter  can't renew Rex: no renewals are left
             26d  shelter  relists Rex (2), to show until 33d
             26d  partner  gets Rex (2)'s listing from shelter, to show until 33d
    --- At 26d ---
    shelter (clock 26d)
      Rex (2)  visible  until 33d
    partner (clock 26d)
      Rex (2)  visible  until 33d

             32d  shelter  renews Rex (2), to show until 46d
             32d  partner  gets Rex (2)'s renewal 1 from shelter, to show until 46d
             32d  partner  withdraws Rex (2), to remember until 46d2h
             32d  partner  notes Rex's adoption, to remember until 60d4h
             32d  shelter  confirms Rex (2)'s unconfirmed withdrawal from partner, to remember until 46d2h
             32d  partner  gets Rex (2)'s withdrawal from shelter, to remember until 46d2h
    --- At 32d ---
    shelter (clock 32d)
      Rex (2)  withdrawn  forget at 46d2h = expiry 46d + 2 x clock error 1h
    partner (clock 32d)
      Rex      noted      forget at 60d4h = clock 32d + lifetime 14d + 1 renewal x 14d + 4 x clock error 1h
      Rex (2)  withdrawn  forget at 46d2h = expiry 46d + 2 x clock error 1h

    No withdrawn listing reappeared.

    """
  with_scenario(scenario, () => {
    expect run_command("run in") == CommandResult { stdout: expected }
  })
}

test "a poster withdraws its relisting when it hears of an earlier listing's withdrawal"
    with scenarios {
  scenario = """
    nodes shelter partner
    link shelter partner 2d
    post shelter Rex
    wait 9d
    adopt partner Rex
    cut shelter partner
    wait 1d
    relist shelter Rex
    wait 1d
    """
  expected = """
    Listings last up to 14d, with up to 3 renewals. Clocks may be off by 1h.

              0s  shelter  posts Rex, to show until 14d
              2d  partner  gets Rex's listing from shelter, to show until 14d
              9d  partner  withdraws Rex, to remember until 56d2h
              9d  partner  notes Rex's adoption, to remember until 65d4h
             10d  shelter  relists Rex (2), to show until 24d
             11d  shelter  withdraws Rex (2) on Rex's unconfirmed withdrawal from partner, to remember until 24d2h
    --- At 11d ---
    shelter (clock 11d)
      Rex (2)  withdrawn  forget at 24d2h = expiry 24d + 2 x clock error 1h
    partner (clock 11d)
      Rex  noted      forget at 65d4h = clock 9d + lifetime 14d + 3 renewals x 14d + 4 x clock error 1h
      Rex  withdrawn  forget at 56d2h = expiry 14d + 3 renewals x 14d + 2 x clock error 1h

    No withdrawn listing reappeared.

    """
  with_scenario(scenario, () => {
    expect run_command("run in") == CommandResult { stdout: expected }
  })
}

test "a note withdraws a relisting after the site has forgotten its withdrawal" with scenarios {
  scenario = """
    renewals 0
    nodes shelter partner
    link shelter partner
    post shelter Rex
    cut shelter partner
    wait 10d
    adopt partner Rex
    wait 3d
    relist shelter Rex
    wait 7d
    link shelter partner
    show
    wait 5d
    """
  expected = """
    Listings last up to 14d, with up to 0 renewals. Clocks may be off by 1h.

              0s  shelter  posts Rex, to show until 14d
              0s  partner  gets Rex's listing from shelter, to show until 14d
             10d  partner  withdraws Rex, to remember until 14d2h
             10d  partner  notes Rex's adoption, to remember until 24d4h
             13d  shelter  relists Rex (2), to show until 27d
           14d2h  partner  forgets Rex's unconfirmed withdrawal
             20d  partner  withdraws Rex (2)'s listing from shelter, to remember until 27d2h
             20d  shelter  confirms Rex (2)'s unconfirmed withdrawal from partner, to remember until 27d2h
             20d  partner  gets Rex (2)'s withdrawal from shelter, to remember until 27d2h
    --- At 20d ---
    shelter (clock 20d)
      Rex (2)  withdrawn  forget at 27d2h = expiry 27d + 2 x clock error 1h
    partner (clock 20d)
      Rex      noted      forget at 24d4h = clock 10d + lifetime 14d + 0 renewals x 14d + 4 x clock error 1h
      Rex (2)  withdrawn  forget at 27d2h = expiry 27d + 2 x clock error 1h

           24d4h  partner  forgets Rex's adoption
    --- At 25d ---
    shelter (clock 25d)
      Rex (2)  withdrawn  forget at 27d2h = expiry 27d + 2 x clock error 1h
    partner (clock 25d)
      Rex (2)  withdrawn  forget at 27d2h = expiry 27d + 2 x clock error 1h

    No withdrawn listing reappeared.

    """
  with_scenario(scenario, () => {
    expect run_command("run in") == CommandResult { stdout: expected }
  })
}

test "a site that only heard of a withdrawal also withdraws a relisting" with scenarios {
  scenario = """
    nodes shelter foster partner
    link shelter foster
    link foster partner
    post shelter Rex
    cut shelter foster
    adopt partner Rex
    cut foster partner
    wait 1d
    relist shelter Rex
    link shelter foster 1h
    wait 2h
    """
  expected = """
    Listings last up to 14d, with up to 3 renewals. Clocks may be off by 1h.

              0s  shelter  posts Rex, to show until 14d
              0s  foster   gets Rex's listing from shelter, to show until 14d
              0s  partner  gets Rex's listing from foster, to show until 14d
              0s  partner  withdraws Rex, to remember until 56d2h
              0s  partner  notes Rex's adoption, to remember until 56d4h
              0s  foster   gets Rex's unconfirmed withdrawal from partner, to remember until 56d2h
              1d  shelter  relists Rex (2), to show until 15d
            1d1h  foster   withdraws Rex (2)'s listing from shelter, to remember until 57d2h
            1d1h  shelter  withdraws Rex (2) on Rex's unconfirmed withdrawal from foster, to remember until 15d2h
            1d2h  foster   gets Rex (2)'s withdrawal from shelter, to remember until 15d2h
    --- At 1d2h ---
    shelter (clock 1d2h)
      Rex (2)  withdrawn  forget at 15d2h = expiry 15d + 2 x clock error 1h
    foster (clock 1d2h)
      Rex (2)  withdrawn  forget at 15d2h = expiry 15d + 2 x clock error 1h
    partner (clock 1d2h)
      Rex  noted      forget at 56d4h = clock 0s + lifetime 14d + 3 renewals x 14d + 4 x clock error 1h
      Rex  withdrawn  forget at 56d2h = expiry 14d + 3 renewals x 14d + 2 x clock error 1h

    No withdrawn listing reappeared.

    """
  with_scenario(scenario, () => {
    expect run_command("run in") == CommandResult { stdout: expected }
  })
}

test "a site with neither withdrawal nor note left shows a relisting, which is no reappearance"
    with scenarios {
  scenario = """
    renewals 0
    nodes shelter partner
    link shelter partner
    post shelter Rex
    cut shelter partner
    adopt partner Rex
    wait 13d
    relist shelter Rex
    wait 2d
    link shelter partner
    replay partner Rex
    """
  expected = """
    Listings last up to 14d, with up to 0 renewals. Clocks may be off by 1h.

              0s  shelter  posts Rex, to show until 14d
              0s  partner  gets Rex's listing from shelter, to show until 14d
              0s  partner  withdraws Rex, to remember until 14d2h
              0s  partner  notes Rex's adoption, to remember until 14d4h
             13d  shelter  relists Rex (2), to show until 27d
           14d2h  partner  forgets Rex's unconfirmed withdrawal
           14d4h  partner  forgets Rex's adoption
             15d  partner  gets Rex (2)'s listing from shelter, to show until 27d
             15d  partner  ignores Rex's listing from a replay: it knows of a later listing
             15d  partner  ignores Rex (2)'s listing from a replay: it knows that already
    --- At 15d ---
    shelter (clock 15d)
      Rex (2)  visible  until 27d
    partner (clock 15d)
      Rex (2)  visible  until 27d

    No withdrawn listing reappeared.

    """
  with_scenario(scenario, () => {
    expect run_command("run in") == CommandResult { stdout: expected }
  })
}

test "a returned animal is listed again, and no message from its last stay takes it down"
    with scenarios {
  scenario = """
    nodes shelter partner
    link shelter partner
    post shelter Rex
    wait 1d
    adopt shelter Rex
    wait 4d
    return shelter Rex
    replay partner Rex
    replay shelter Rex withdrawals
    show
    wait 15d
    """
  expected = """
    Listings last up to 14d, with up to 3 renewals. Clocks may be off by 1h.

              0s  shelter  posts Rex, to show until 14d
              0s  partner  gets Rex's listing from shelter, to show until 14d
              1d  shelter  withdraws Rex, to remember until 14d2h
              1d  partner  gets Rex's withdrawal from shelter, to remember until 14d2h
              5d  shelter  relists Rex (2) after its return, to show until 19d
              5d  partner  gets Rex (2)'s listing from shelter, to show until 19d
              5d  partner  ignores Rex's listing from a replay: it knows of a later listing
              5d  partner  ignores Rex's withdrawal from a replay: it knows of a later listing
              5d  partner  ignores Rex (2)'s listing from a replay: it knows that already
              5d  shelter  ignores Rex's withdrawal from a replay: it knows of a later listing
    --- At 5d ---
    shelter (clock 5d)
      Rex (2)  visible  until 19d
    partner (clock 5d)
      Rex (2)  visible  until 19d

             19d  shelter  stops showing Rex (2): it has expired
             19d  partner  stops showing Rex (2): it has expired
           19d2h  shelter  forgets Rex (2)'s listing
           19d2h  partner  forgets Rex (2)'s listing
    --- At 20d ---
    shelter (clock 20d)
      nothing
    partner (clock 20d)
      nothing

    No withdrawn listing reappeared.

    """
  with_scenario(scenario, () => {
    expect run_command("run in") == CommandResult { stdout: expected }
  })
}

test "a note withdraws a return up to twice the clock error after it, and no later" with scenarios {
  scenario = """
    nodes shelter partner
    link shelter partner
    post shelter Rex
    wait 1d
    adopt partner Rex
    wait 2h
    return shelter Rex
    wait 1s
    return shelter Rex
    """
  expected = """
    Listings last up to 14d, with up to 3 renewals. Clocks may be off by 1h.

              0s  shelter  posts Rex, to show until 14d
              0s  partner  gets Rex's listing from shelter, to show until 14d
              1d  partner  withdraws Rex, to remember until 56d2h
              1d  partner  notes Rex's adoption, to remember until 57d4h
              1d  shelter  confirms Rex's unconfirmed withdrawal from partner, to remember until 14d2h
              1d  partner  gets Rex's withdrawal from shelter, to remember until 14d2h
            1d2h  shelter  relists Rex (2) after its return, to show until 15d2h
            1d2h  partner  withdraws Rex (2)'s listing from shelter, to remember until 57d4h
            1d2h  shelter  confirms Rex (2)'s unconfirmed withdrawal from partner, to remember until 15d4h
            1d2h  partner  gets Rex (2)'s withdrawal from shelter, to remember until 15d4h
          1d2h1s  shelter  relists Rex (3) after its return, to show until 15d2h1s
          1d2h1s  partner  gets Rex (3)'s listing from shelter, to show until 15d2h1s
    --- At 1d2h1s ---
    shelter (clock 1d2h1s)
      Rex (3)  visible  until 15d2h1s
    partner (clock 1d2h1s)
      Rex      noted    forget at 57d4h = clock 1d + lifetime 14d + 3 renewals x 14d + 4 x clock error 1h
      Rex (3)  visible  until 15d2h1s

    No withdrawn listing reappeared.

    """
  with_scenario(scenario, () => {
    expect run_command("run in") == CommandResult { stdout: expected }
  })
}

test "a relisting or a return is refused for the first reason that applies" with scenarios {
  scenario = """
    nodes shelter partner
    post shelter Rex 3d
    post shelter Tom 15d
    return partner Tom
    return partner Rex
    relist shelter Rex 15d
    relist shelter Rex 3d
    adopt shelter Rex
    wait 1d
    return shelter Rex 2d
    wait 3d
    relist shelter Rex 0s
    crash shelter
    return shelter Rex
    restart shelter
    return shelter Rex 1d
    wait 2d
    relist shelter Rex
    """
  expected = """
    Listings last up to 14d, with up to 3 renewals. Clocks may be off by 1h.

              0s  shelter  posts Rex, to show until 3d
              0s  shelter  can't post Tom: a lifetime must be above zero, and at most the longest lifetime
              0s  partner  can't return Tom: it has no such listing
              0s  partner  can't return Rex: only its poster can
              0s  shelter  can't relist Rex: a lifetime must be above zero, and at most the longest lifetime
              0s  shelter  can't relist Rex: the listing already lasts that long
              0s  shelter  withdraws Rex, to remember until 3d2h
              1d  shelter  can't return Rex: the listing already lasts that long
            3d2h  shelter  forgets Rex's withdrawal
              4d  shelter  can't relist Rex: the listing was withdrawn
              4d  shelter  can't return Rex: it's down
              4d  shelter  relists Rex (2) after its return, to show until 5d
              5d  shelter  stops showing Rex (2): it has expired
            5d2h  shelter  forgets Rex (2)'s listing
              6d  shelter  relists Rex (3), to show until 20d
    --- At 6d ---
    shelter (clock 6d)
      Rex (3)  visible  until 20d
    partner (clock 6d)
      nothing

    No withdrawn listing reappeared.

    """
  with_scenario(scenario, () => {
    expect run_command("run in") == CommandResult { stdout: expected }
  })
}

test "each listing that was made before the adoption reappears, and none after it" with scenarios {
  scenario = """
    nodes shelter hub mirror
    link shelter hub
    post shelter Rex 1d
    relist shelter Rex 2d
    adopt mirror Rex
    relist shelter Rex 3d
    clock mirror +57d
    clock mirror 0s
    replay mirror Rex
    """
  with_scenario(scenario, () => {
    output = run_command("run in -q")
    expect output.exit_code == 1
    expect output.stdout.lines().filter(line => line.contains("SHOWS")) == [
      "          0s  mirror   SHOWS Rex AGAIN, AFTER ITS WITHDRAWAL",
      "          0s  mirror   SHOWS Rex (2) AGAIN, AFTER ITS WITHDRAWAL",
    ]
  })
}

test "a mirror withdraws a relisting on a very late withdrawal, and tells its sender"
    with scenarios {
  scenario = """
    nodes shelter partner mirror
    link shelter partner
    post shelter Rex
    cut shelter partner
    link partner mirror 100d
    adopt partner Rex
    wait 99d
    link partner mirror
    link shelter mirror
    relist shelter Rex
    wait 1d
    """
  events = """
            100d  mirror   ignores Rex's listing from partner: it knows of a later listing
            100d  mirror   withdraws Rex (2) on Rex's unconfirmed withdrawal from partner, to remember until 155d2h
            100d  partner  gets Rex (2)'s unconfirmed withdrawal from mirror, to remember until 155d2h
            100d  shelter  confirms Rex (2)'s unconfirmed withdrawal from mirror, to remember until 113d2h
    """
  with_scenario(scenario, () => { expect run_command("run in").stdout.contains(events) })
}

test "a dropped listing comes back when the site catches up" with scenarios {
  scenario = """
    nodes shelter partner
    link shelter partner 1h
    post shelter Rex
    post shelter Tom
    wait 1d
    cut shelter partner
    wait 2d
    drop partner Rex
    show
    wait 4d
    link shelter partner 1h
    wait 1d
    """
  expected = """
    Listings last up to 14d, with up to 3 renewals. Clocks may be off by 1h.

              0s  shelter  posts Rex, to show until 14d
              0s  shelter  posts Tom, to show until 14d
              1h  partner  gets Rex's listing from shelter, to show until 14d
              1h  partner  gets Tom's listing from shelter, to show until 14d
              3d  partner  drops Rex
    --- At 3d ---
    shelter (clock 3d)
      Rex  visible  until 14d
      Tom  visible  until 14d
    partner (clock 3d)
      Tom  visible  until 14d

            7d1h  partner  gets Rex's listing from shelter, to show until 14d
    --- At 8d ---
    shelter (clock 8d)
      Rex  visible  until 14d
      Tom  visible  until 14d
    partner (clock 8d)
      Rex  visible  until 14d
      Tom  visible  until 14d

    No withdrawn listing reappeared.

    """
  with_scenario(scenario, () => {
    expect run_command("run in") == CommandResult { stdout: expected }
  })
}

test "a drop isn't passed on, and the renewal that undoes it is" with scenarios {
  scenario = """
    nodes shelter partner mirror
    link shelter partner 1h
    link partner mirror 1h
    post shelter Rex
    wait 1d
    drop partner Rex
    wait 1d
    show
    renew shelter Rex
    wait 1d
    """
  expected = """
    Listings last up to 14d, with up to 3 renewals. Clocks may be off by 1h.

              0s  shelter  posts Rex, to show until 14d
              1h  partner  gets Rex's listing from shelter, to show until 14d
              2h  mirror   gets Rex's listing from partner, to show until 14d
              1d  partner  drops Rex
    --- At 2d ---
    shelter (clock 2d)
      Rex  visible  until 14d
    partner (clock 2d)
      nothing
    mirror (clock 2d)
      Rex  visible  until 14d

              2d  shelter  renews Rex, to show until 16d
            2d1h  partner  gets Rex's renewal 1 from shelter, to show until 16d
            2d2h  mirror   gets Rex's renewal 1 from partner, to show until 16d
    --- At 3d ---
    shelter (clock 3d)
      Rex  visible  until 16d
    partner (clock 3d)
      Rex  visible  until 16d
    mirror (clock 3d)
      Rex  visible  until 16d

    No withdrawn listing reappeared.

    """
  with_scenario(scenario, () => {
    expect run_command("run in") == CommandResult { stdout: expected }
  })
}

test "a drop is refused for the first reason that applies" with scenarios {
  scenario = """
    nodes shelter partner mirror
    link shelter partner 1h
    post shelter Rex
    post shelter Tom 15d
    wait 1d
    drop shelter Tom
    drop shelter Rex
    adopt mirror Rex
    drop mirror Rex
    crash mirror
    drop mirror Rex
    adopt shelter Rex
    wait 1d
    drop shelter Rex
    drop partner Rex
    """
  expected = """
    Listings last up to 14d, with up to 3 renewals. Clocks may be off by 1h.

              0s  shelter  posts Rex, to show until 14d
              0s  shelter  can't post Tom: a lifetime must be above zero, and at most the longest lifetime
              1h  partner  gets Rex's listing from shelter, to show until 14d
              1d  shelter  can't drop Tom: it has no such listing
              1d  shelter  can't drop Rex: the listing is its own
              1d  mirror   notes Rex's adoption, to remember until 57d4h
              1d  mirror   can't drop Rex: it has no such listing
              1d  mirror   can't drop Rex: it's down
              1d  shelter  withdraws Rex, to remember until 14d2h
            1d1h  partner  gets Rex's withdrawal from shelter, to remember until 14d2h
              2d  shelter  can't drop Rex: the listing is its own
              2d  partner  can't drop Rex: the listing was withdrawn
    --- At 2d ---
    shelter (clock 2d)
      Rex  withdrawn  forget at 14d2h = expiry 14d + 2 x clock error 1h
    partner (clock 2d)
      Rex  withdrawn  forget at 14d2h = expiry 14d + 2 x clock error 1h
    mirror (down, clock 2d)
      Rex  noted  forget at 57d4h = clock 1d + lifetime 14d + 3 renewals x 14d + 4 x clock error 1h

    No withdrawn listing reappeared.

    """
  with_scenario(scenario, () => {
    expect run_command("run in") == CommandResult { stdout: expected }
  })
}

test "a hidden listing that's dropped doesn't show when the clock goes back" with scenarios {
  scenario = """
    nodes shelter partner
    link shelter partner 1h
    post shelter Rex 1d
    wait 1d30m
    drop partner Rex
    drop partner Rex
    clock partner -1h
    show
    replay partner Rex
    """
  expected = """
    Listings last up to 14d, with up to 3 renewals. Clocks may be off by 1h.

              0s  shelter  posts Rex, to show until 1d
              1h  partner  gets Rex's listing from shelter, to show until 1d
              1d  shelter  stops showing Rex: it has expired
              1d  partner  stops showing Rex: it has expired
           1d30m  partner  drops Rex
           1d30m  partner  can't drop Rex: it has no such listing
    --- At 1d30m ---
    shelter (clock 1d30m)
      Rex  expired  forget at 1d2h = expiry 1d + 2 x clock error 1h
    partner (clock 23h30m)
      nothing

           1d30m  partner  gets Rex's listing from a replay, to show until 1d
    --- At 1d30m ---
    shelter (clock 1d30m)
      Rex  expired  forget at 1d2h = expiry 1d + 2 x clock error 1h
    partner (clock 23h30m)
      Rex  visible  until 1d

    No withdrawn listing reappeared.

    """
  with_scenario(scenario, () => {
    expect run_command("run in") == CommandResult { stdout: expected }
  })
}

test "a later listing is dropped by its number, and comes back on a restart" with scenarios {
  scenario = """
    nodes shelter partner
    link shelter partner 1h
    post shelter Rex
    wait 10d
    relist shelter Rex
    wait 1d
    drop partner Rex
    show
    crash partner
    wait 1d
    restart partner
    wait 1d
    """
  expected = """
    Listings last up to 14d, with up to 3 renewals. Clocks may be off by 1h.

              0s  shelter  posts Rex, to show until 14d
              1h  partner  gets Rex's listing from shelter, to show until 14d
             10d  shelter  relists Rex (2), to show until 24d
           10d1h  partner  gets Rex (2)'s listing from shelter, to show until 24d
             11d  partner  drops Rex (2)
    --- At 11d ---
    shelter (clock 11d)
      Rex (2)  visible  until 24d
    partner (clock 11d)
      nothing

           12d1h  partner  gets Rex (2)'s listing from shelter, to show until 24d
    --- At 13d ---
    shelter (clock 13d)
      Rex (2)  visible  until 24d
    partner (clock 13d)
      Rex (2)  visible  until 24d

    No withdrawn listing reappeared.

    """
  with_scenario(scenario, () => {
    expect run_command("run in") == CommandResult { stdout: expected }
  })
}

test "a withdrawal that arrives after a drop is kept" with scenarios {
  scenario = """
    nodes shelter partner mirror
    link shelter partner 1h
    link partner mirror 1h
    post shelter Rex
    wait 1d
    drop partner Rex
    wait 1d
    adopt shelter Rex
    wait 1d
    replay partner Rex listings
    """
  expected = """
    Listings last up to 14d, with up to 3 renewals. Clocks may be off by 1h.

              0s  shelter  posts Rex, to show until 14d
              1h  partner  gets Rex's listing from shelter, to show until 14d
              2h  mirror   gets Rex's listing from partner, to show until 14d
              1d  partner  drops Rex
              2d  shelter  withdraws Rex, to remember until 14d2h
            2d1h  partner  gets Rex's withdrawal from shelter, to remember until 14d2h
            2d2h  mirror   gets Rex's withdrawal from partner, to remember until 14d2h
              3d  partner  ignores Rex's listing from a replay: it remembers the withdrawal
    --- At 3d ---
    shelter (clock 3d)
      Rex  withdrawn  forget at 14d2h = expiry 14d + 2 x clock error 1h
    partner (clock 3d)
      Rex  withdrawn  forget at 14d2h = expiry 14d + 2 x clock error 1h
    mirror (clock 3d)
      Rex  withdrawn  forget at 14d2h = expiry 14d + 2 x clock error 1h

    No withdrawn listing reappeared.

    """
  with_scenario(scenario, () => {
    expect run_command("run in") == CommandResult { stdout: expected }
  })
}

test "a message on its way undoes a drop, and a note still withdraws one" with scenarios {
  scenario = """
    nodes shelter partner
    link shelter partner 2d
    post shelter Rex
    wait 3d
    renew shelter Rex
    cut shelter partner
    wait 1d
    drop partner Rex
    wait 2d
    drop partner Rex
    adopt partner Rex
    show
    replay partner Rex listings
    """
  expected = """
    Listings last up to 14d, with up to 3 renewals. Clocks may be off by 1h.

              0s  shelter  posts Rex, to show until 14d
              2d  partner  gets Rex's listing from shelter, to show until 14d
              3d  shelter  renews Rex, to show until 17d
              4d  partner  drops Rex
              5d  partner  gets Rex's renewal 1 from shelter, to show until 17d
              6d  partner  drops Rex
              6d  partner  notes Rex's adoption, to remember until 62d4h
    --- At 6d ---
    shelter (clock 6d)
      Rex  visible  until 17d
    partner (clock 6d)
      Rex  noted  forget at 62d4h = clock 6d + lifetime 14d + 3 renewals x 14d + 4 x clock error 1h

              6d  partner  withdraws Rex's listing from a replay, to remember until 56d2h
              6d  partner  ignores Rex's renewal 1 from a replay: it remembers the withdrawal
    --- At 6d ---
    shelter (clock 6d)
      Rex  visible  until 17d
    partner (clock 6d)
      Rex  noted      forget at 62d4h = clock 6d + lifetime 14d + 3 renewals x 14d + 4 x clock error 1h
      Rex  withdrawn  forget at 56d2h = expiry 14d + 3 renewals x 14d + 2 x clock error 1h

    No withdrawn listing reappeared.

    """
  with_scenario(scenario, () => {
    expect run_command("run in") == CommandResult { stdout: expected }
  })
}

test "a drop leaves a note as it is" with scenarios {
  scenario = """
    nodes shelter partner
    post shelter Rex
    wait 1d
    adopt partner Rex
    wait 19d
    return shelter Rex
    link shelter partner 1h
    wait 1d
    drop partner Rex
    show
    wait 1d
    relist shelter Rex
    wait 1d
    """
  expected = """
    Listings last up to 14d, with up to 3 renewals. Clocks may be off by 1h.

              0s  shelter  posts Rex, to show until 14d
              1d  partner  notes Rex's adoption, to remember until 57d4h
             14d  shelter  stops showing Rex: it has expired
           14d2h  shelter  forgets Rex's listing
             20d  shelter  relists Rex (2) after its return, to show until 34d
           20d1h  partner  gets Rex (2)'s listing from shelter, to show until 34d
             21d  partner  drops Rex (2)
    --- At 21d ---
    shelter (clock 21d)
      Rex (2)  visible  until 34d
    partner (clock 21d)
      Rex  noted  forget at 57d4h = clock 1d + lifetime 14d + 3 renewals x 14d + 4 x clock error 1h

             22d  shelter  relists Rex (3), to show until 36d
           22d1h  partner  gets Rex (3)'s listing from shelter, to show until 36d
    --- At 23d ---
    shelter (clock 23d)
      Rex (3)  visible  until 36d
    partner (clock 23d)
      Rex      noted    forget at 57d4h = clock 1d + lifetime 14d + 3 renewals x 14d + 4 x clock error 1h
      Rex (3)  visible  until 36d

    No withdrawn listing reappeared.

    """
  with_scenario(scenario, () => {
    expect run_command("run in") == CommandResult { stdout: expected }
  })
}

test "after a drop, a replay brings back only a listing that's later than the withdrawn one"
    with scenarios {
  scenario = """
    nodes shelter partner
    link shelter partner
    post shelter Rex 1d
    relist shelter Rex 2d
    adopt shelter Rex
    return shelter Rex 3d
    drop partner Rex
    show
    replay partner Rex listings
    """
  events = """
              0s  partner  drops Rex (3)
    --- At 0s ---
    shelter (clock 0s)
      Rex (3)  visible  until 3d
    partner (clock 0s)
      nothing

              0s  partner  ignores Rex's listing from a replay: it remembers the withdrawal
              0s  partner  ignores Rex (2)'s listing from a replay: it remembers the withdrawal
              0s  partner  gets Rex (3)'s listing from a replay, to show until 3d
    """
  with_scenario(scenario, () => {
    output = run_command("run in")
    expect output.exit_code == 0 and output.stdout.contains(events)
  })
}

test "an adoption after a drop takes that animal down everywhere, and no other" with scenarios {
  scenario = """
    nodes s h p
    link s h
    link h p
    post s Rex
    post s Tofu
    wait 1d
    drop p Rex
    drop p Tofu
    wait 1d
    adopt p Rex
    """
  expected = """
    Listings last up to 14d, with up to 3 renewals. Clocks may be off by 1h.

              0s  s  posts Rex, to show until 14d
              0s  h  gets Rex's listing from s, to show until 14d
              0s  p  gets Rex's listing from h, to show until 14d
              0s  s  posts Tofu, to show until 14d
              0s  h  gets Tofu's listing from s, to show until 14d
              0s  p  gets Tofu's listing from h, to show until 14d
              1d  p  drops Rex
              1d  p  drops Tofu
              2d  p  notes Rex's adoption, to remember until 58d4h
              2d  p  withdraws Rex's listing from h, to remember until 56d2h
              2d  h  gets Rex's unconfirmed withdrawal from p, to remember until 56d2h
              2d  s  confirms Rex's unconfirmed withdrawal from h, to remember until 14d2h
              2d  h  gets Rex's withdrawal from s, to remember until 14d2h
              2d  p  gets Rex's withdrawal from h, to remember until 14d2h
    --- At 2d ---
    s (clock 2d)
      Rex   withdrawn  forget at 14d2h = expiry 14d + 2 x clock error 1h
      Tofu  visible    until 14d
    h (clock 2d)
      Rex   withdrawn  forget at 14d2h = expiry 14d + 2 x clock error 1h
      Tofu  visible    until 14d
    p (clock 2d)
      Rex  noted      forget at 58d4h = clock 2d + lifetime 14d + 3 renewals x 14d + 4 x clock error 1h
      Rex  withdrawn  forget at 14d2h = expiry 14d + 2 x clock error 1h

    No withdrawn listing reappeared.

    """
  with_scenario(scenario, () => {
    expect run_command("run in") == CommandResult { stdout: expected }
  })
}

test "a peer's record takes the link's delay to reach the site that noted the adoption"
    with scenarios {
  scenario = """
    nodes s p
    link s p 2h
    post s Rex
    wait 1d
    drop p Rex
    adopt p Rex
    wait 3h
    show
    wait 3h
    """
  expected = """
    Listings last up to 14d, with up to 3 renewals. Clocks may be off by 1h.

              0s  s  posts Rex, to show until 14d
              2h  p  gets Rex's listing from s, to show until 14d
              1d  p  drops Rex
              1d  p  notes Rex's adoption, to remember until 57d4h
            1d2h  p  withdraws Rex's listing from s, to remember until 56d2h
    --- At 1d3h ---
    s (clock 1d3h)
      Rex  visible  until 14d
    p (clock 1d3h)
      Rex  noted      forget at 57d4h = clock 1d + lifetime 14d + 3 renewals x 14d + 4 x clock error 1h
      Rex  withdrawn  forget at 56d2h = expiry 14d + 3 renewals x 14d + 2 x clock error 1h

            1d4h  s  confirms Rex's unconfirmed withdrawal from p, to remember until 14d2h
            1d6h  p  gets Rex's withdrawal from s, to remember until 14d2h
    --- At 1d6h ---
    s (clock 1d6h)
      Rex  withdrawn  forget at 14d2h = expiry 14d + 2 x clock error 1h
    p (clock 1d6h)
      Rex  noted      forget at 57d4h = clock 1d + lifetime 14d + 3 renewals x 14d + 4 x clock error 1h
      Rex  withdrawn  forget at 14d2h = expiry 14d + 2 x clock error 1h

    No withdrawn listing reappeared.

    """
  with_scenario(scenario, () => {
    expect run_command("run in") == CommandResult { stdout: expected }
  })
}

test "an adoption gets no expired listing, and nothing from a peer that's down or cut off"
    with scenarios {
  scenario = """
    nodes s h p
    link s p
    post s Rex
    post s Tofu 1d
    link h p
    wait 1h
    drop p Rex
    drop p Tofu
    wait 1d
    adopt p Tofu
    cut s p
    crash h
    adopt p Rex
    wait 1d
    show
    restart h
    """
  expected = """
    Listings last up to 14d, with up to 3 renewals. Clocks may be off by 1h.

              0s  s  posts Rex, to show until 14d
              0s  p  gets Rex's listing from s, to show until 14d
              0s  s  posts Tofu, to show until 1d
              0s  p  gets Tofu's listing from s, to show until 1d
              0s  h  gets Rex's listing from p, to show until 14d
              0s  h  gets Tofu's listing from p, to show until 1d
              1h  p  drops Rex
              1h  p  drops Tofu
              1d  s  stops showing Tofu: it has expired
              1d  h  stops showing Tofu: it has expired
            1d1h  p  notes Tofu's adoption, to remember until 57d5h
            1d1h  p  notes Rex's adoption, to remember until 57d5h
            1d2h  s  forgets Tofu's listing
    --- At 2d1h ---
    s (clock 2d1h)
      Rex  visible  until 14d
    h (down, clock 2d1h)
      Rex   offline  until 14d
      Tofu  expired  forget at 1d2h = expiry 1d + 2 x clock error 1h
    p (clock 2d1h)
      Rex   noted  forget at 57d5h = clock 1d1h + lifetime 14d + 3 renewals x 14d + 4 x clock error 1h
      Tofu  noted  forget at 57d5h = clock 1d1h + lifetime 14d + 3 renewals x 14d + 4 x clock error 1h

            2d1h  h  forgets Tofu's listing
            2d1h  p  withdraws Rex's listing from h, to remember until 56d2h
            2d1h  h  gets Rex's unconfirmed withdrawal from p, to remember until 56d2h
    --- At 2d1h ---
    s (clock 2d1h)
      Rex  visible  until 14d
    h (clock 2d1h)
      Rex  withdrawn  forget at 56d2h = expiry 14d + 3 renewals x 14d + 2 x clock error 1h
    p (clock 2d1h)
      Rex   noted      forget at 57d5h = clock 1d1h + lifetime 14d + 3 renewals x 14d + 4 x clock error 1h
      Rex   withdrawn  forget at 56d2h = expiry 14d + 3 renewals x 14d + 2 x clock error 1h
      Tofu  noted      forget at 57d5h = clock 1d1h + lifetime 14d + 3 renewals x 14d + 4 x clock error 1h

    No withdrawn listing reappeared.

    """
  with_scenario(scenario, () => {
    expect run_command("run in") == CommandResult { stdout: expected }
  })
}

test "after a drop, a slow copy of a listing from a stay that has ended is ignored" with scenarios {
  scenario = """
    nodes shelter partner slow
    link shelter partner
    link shelter slow
    link slow partner 6d
    post shelter Rex
    cut slow partner
    wait 1d
    relist shelter Rex
    wait 1d
    adopt shelter Rex
    wait 1d
    return shelter Rex
    wait 1d
    drop partner Rex
    wait 3d
    """
  expected = """
    Listings last up to 14d, with up to 3 renewals. Clocks may be off by 1h.

              0s  shelter  posts Rex, to show until 14d
              0s  partner  gets Rex's listing from shelter, to show until 14d
              0s  slow     gets Rex's listing from shelter, to show until 14d
              1d  shelter  relists Rex (2), to show until 15d
              1d  partner  gets Rex (2)'s listing from shelter, to show until 15d
              1d  slow     gets Rex (2)'s listing from shelter, to show until 15d
              2d  shelter  withdraws Rex (2), to remember until 15d2h
              2d  partner  gets Rex (2)'s withdrawal from shelter, to remember until 15d2h
              2d  slow     gets Rex (2)'s withdrawal from shelter, to remember until 15d2h
              3d  shelter  relists Rex (3) after its return, to show until 17d
              3d  partner  gets Rex (3)'s listing from shelter, to show until 17d
              3d  slow     gets Rex (3)'s listing from shelter, to show until 17d
              4d  partner  drops Rex (3)
              6d  slow     ignores Rex's listing from partner: it knows of a later listing
              6d  partner  ignores Rex's listing from slow: it remembers the withdrawal
    --- At 7d ---
    shelter (clock 7d)
      Rex (3)  visible  until 17d
    partner (clock 7d)
      nothing
    slow (clock 7d)
      Rex (3)  visible  until 17d

    No withdrawn listing reappeared.

    """
  with_scenario(scenario, () => {
    expect run_command("run in") == CommandResult { stdout: expected }
  })
}

test "an earlier listing is a reappearance only after a later one's withdrawal" with scenarios {
  scenario = """
    nodes s p
    link s p
    post s Rex
    post s Tofu
    wait 1d
    relist s Rex
    relist s Tofu
    wait 1d
    adopt s Rex
    cut s p
    drop p Tofu
    replay p Tofu
    clock p +20d
    clock p 0s
    replay p Rex listings
    """
  expected = """
    Listings last up to 14d, with up to 3 renewals. Clocks may be off by 1h.

              0s  s  posts Rex, to show until 14d
              0s  p  gets Rex's listing from s, to show until 14d
              0s  s  posts Tofu, to show until 14d
              0s  p  gets Tofu's listing from s, to show until 14d
              1d  s  relists Rex (2), to show until 15d
              1d  p  gets Rex (2)'s listing from s, to show until 15d
              1d  s  relists Tofu (2), to show until 15d
              1d  p  gets Tofu (2)'s listing from s, to show until 15d
              2d  s  withdraws Rex (2), to remember until 15d2h
              2d  p  gets Rex (2)'s withdrawal from s, to remember until 15d2h
              2d  p  drops Tofu (2)
              2d  p  gets Tofu's listing from a replay, to show until 14d
              2d  p  gets Tofu (2)'s listing from a replay, to show until 15d
              2d  p  forgets Rex (2)'s withdrawal
              2d  p  stops showing Tofu (2): it has expired
              2d  p  forgets Tofu (2)'s listing
              2d  p  gets Rex's listing from a replay, to show until 14d
              2d  p  SHOWS Rex AGAIN, AFTER ITS WITHDRAWAL
              2d  p  gets Rex (2)'s listing from a replay, to show until 15d
              2d  p  SHOWS Rex (2) AGAIN, AFTER ITS WITHDRAWAL
    --- At 2d ---
    s (clock 2d)
      Rex (2)   withdrawn  forget at 15d2h = expiry 15d + 2 x clock error 1h
      Tofu (2)  visible    until 15d
    p (clock 2d, which has broken its limit)
      Rex (2)  visible  until 15d

    A withdrawn listing reappeared on p, whose clock broke its limit.

    """
  with_scenario(scenario, () => {
    expect run_command("run in") == CommandResult { exit_code: 1, stdout: expected }
  })
}

test "a no-break space before a span makes the scenario unreadable" with scenarios {
  with_scenario("nodes s\npost s Tofu\u{a0}3d\n", () => {
    stderr = "listings: line 2: a name can't have a space in it\n"
    expect run_command("run in") == CommandResult { exit_code: 2, stderr }
  })
}

test "a comment can have any space in it, and names are compared exactly" with scenarios {
  scenario = """
    nodes s h p # pasted\u{a0}from\u{3000}a letter
    post s Tofu\t3d
    post s Zo\u{eb}
    post h Zoe\u{308}
    post p a\u{200c}b
    """
  expected = """
    Listings last up to 14d, with up to 3 renewals. Clocks may be off by 1h.

              0s  s  posts Tofu, to show until 3d
              0s  s  posts Zo\u{eb}, to show until 14d
              0s  h  posts Zoe\u{308}, to show until 14d
              0s  p  posts a\u{200c}b, to show until 14d
    --- At 0s ---
    s (clock 0s)
      Tofu  visible  until 3d
      Zo\u{eb}   visible  until 14d
    h (clock 0s)
      Zoe\u{308}  visible  until 14d
    p (clock 0s)
      a\u{200c}b  visible  until 14d

    No withdrawn listing reappeared.

    """
  with_scenario(scenario, () => {
    expect run_command("run in") == CommandResult { stdout: expected }
  })
}

// The lines of README.md that run the program.
fn readme_examples() -> List<Text> {
  text = readme.utf8() else panic("README.md isn't UTF-8")
  var examples = List<Text>()
  for line in text.lines() {
    if line.starts_with("    tmp/main ") { examples.push(line) }
  }

  examples
}

// Runs such a line as a shell would, and returns what its last command did.
fn run_example(line: Str) -> CommandResult {
  var output = CommandResult {}
  for command in line.cut('#').0.split('|') {
    output = run_command(command.trim().trim_prefix("tmp/main "), input: output.stdout)
  }

  output
}

test "README.md's example of broken clocks shows a reappearance" with scenarios {
  examples = readme_examples().filter(line => line.contains("--broken-clocks"))
  with_scenario("", () => {
    expect run_example(examples[0]).stdout.contains("AGAIN, AFTER ITS WITHDRAWAL")
  })
}

test "each of README.md's examples runs, and has a reappearance exactly if it says so"
    with scenarios {
  example = each(readme_examples())
  with_scenario("", () => {
    write_file("scenarios/adoption.txt", adoption)
    write_file("scenarios/broken-clock.txt", broken_clock)
    write_file("scenarios/late-messages.txt", late_messages)
    expect run_example(example).exit_code == if example.contains("reappears") { 1 } else { 0 }
  })
}
