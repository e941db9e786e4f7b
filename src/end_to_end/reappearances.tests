// How a report tells of a listing that a broken clock has brought back.
import server/scenarios { run_command }
import ./helpers { expect_report, with_scenario }

const broken_clock: [u8] = embed "../../scenarios/broken-clock.txt"

test "a reappearance is printed even in a quiet run, which exits with 1" with scenarios {
  expected = """
    Listings last up to 14d, with up to 3 renewals. Clocks may be off by 1h.

           14d1h  mirror   SHOWS Biscuit AGAIN, AFTER ITS WITHDRAWAL
    --- At 14d1h ---
    shelter (clock 14d1h)
      Biscuit  withdrawn  forget at 14d2h = expiry 14d + 2 x clock error 1h
    mirror (clock 13d23h59m59s, which has broken its limit)
      Biscuit  visible  until 14d

    A withdrawn listing reappeared on mirror, whose clock broke its limit.

    """
  expect_report(broken_clock, expected, options: "-q", exit_code: 1)
}

test "a reappearance is reported once, against the node whose clock caused it" with scenarios {
  scenario = """
    nodes shelter mirror bystander
    link shelter mirror
    post shelter Rex 1d
    cut shelter mirror
    adopt mirror Rex
    clock mirror +57d
    clock mirror 0s
    link shelter mirror
    renew shelter Rex
    """
  with_scenario(scenario, () => {
    output = run_command("run in")
    expect output.exit_code == 1
    expect output.stdout.count("SHOWS Rex AGAIN") == 1
    expect output.stdout.ends_with(
      "\n\nA withdrawn listing reappeared on mirror, whose clock broke its limit.\n"
    )
  })
}

test "a reappearance after a note is blamed on the poster's clock, if the site's was good"
    with scenarios {
  scenario = """
    nodes shelter partner
    link shelter partner
    clock shelter +100d
    post shelter Rex
    adopt partner Rex
    wait 101d
    replay partner Rex
    """
  expected = """
    Listings last up to 14d, with up to 3 renewals. Clocks may be off by 1h.

            101d  partner  SHOWS Rex AGAIN, AFTER ITS WITHDRAWAL
    --- At 101d ---
    shelter (clock 201d, which has broken its limit)
      nothing
    partner (clock 101d)
      Rex  visible  until 114d

    A withdrawn listing reappeared on partner, because its poster's clock broke its limit.

    """
  expect_report(scenario, expected, options: "--quiet", exit_code: 1)
}

test "each site where a noted listing reappeared is judged by its own clock" with scenarios {
  scenario = """
    nodes shelter steady jumpy
    link shelter steady
    clock shelter +100d
    post shelter Rex
    adopt steady Rex
    adopt jumpy Rex
    clock jumpy +57d
    clock jumpy 0s
    wait 101d
    replay jumpy Rex
    replay steady Rex
    """
  closing_lines = """
    A withdrawn listing reappeared on jumpy, whose clock broke its limit.
    A withdrawn listing reappeared on steady, because its poster's clock broke its limit.

    """
  with_scenario(scenario, () => {
    output = run_command("run in")
    expect output.exit_code == 1
    expect output.stdout.ends_with("\n\n{closing_lines}")
  })
}

test "each listing that was made before the adoption reappears, and none after it" with scenarios {
  scenario = """
    nodes shelter hub mirror
    link shelter hub
    post shelter Rex 1d
    relist shelter Rex 2d
    adopt mirror Rex
    relist shelter Rex 3d
    clock mirror +57d
    clock mirror 0s
    replay mirror Rex
    """
  with_scenario(scenario, () => {
    output = run_command("run in -q")
    expect output.exit_code == 1
    expect output.stdout.lines().filter(line => line.contains("SHOWS")) == [
      "          0s  mirror   SHOWS Rex AGAIN, AFTER ITS WITHDRAWAL",
      "          0s  mirror   SHOWS Rex (2) AGAIN, AFTER ITS WITHDRAWAL",
    ]
  })
}

test "an earlier listing is a reappearance only after a later one's withdrawal" with scenarios {
  scenario = """
    nodes s p
    link s p
    post s Rex
    post s Tofu
    wait 1d
    relist s Rex
    relist s Tofu
    wait 1d
    adopt s Rex
    cut s p
    drop p Tofu
    replay p Tofu
    clock p +20d
    clock p 0s
    replay p Rex listings
    """
  expected = """
    Listings last up to 14d, with up to 3 renewals. Clocks may be off by 1h.

              0s  s  posts Rex, to show until 14d
              0s  p  gets Rex's listing from s, to show until 14d
              0s  s  posts Tofu, to show until 14d
              0s  p  gets Tofu's listing from s, to show until 14d
              1d  s  relists Rex (2), to show until 15d
              1d  p  gets Rex (2)'s listing from s, to show until 15d
              1d  s  relists Tofu (2), to show until 15d
              1d  p  gets Tofu (2)'s listing from s, to show until 15d
              2d  s  withdraws Rex (2), to remember until 15d2h
              2d  p  gets Rex (2)'s withdrawal from s, to remember until 15d2h
              2d  p  drops Tofu (2)
              2d  p  gets Tofu's listing from a replay, to show until 14d
              2d  p  gets Tofu (2)'s listing from a replay, to show until 15d
              2d  p  forgets Rex (2)'s withdrawal
              2d  p  stops showing Tofu (2): it has expired
              2d  p  forgets Tofu (2)'s listing
              2d  p  gets Rex's listing from a replay, to show until 14d
              2d  p  SHOWS Rex AGAIN, AFTER ITS WITHDRAWAL
              2d  p  gets Rex (2)'s listing from a replay, to show until 15d
              2d  p  SHOWS Rex (2) AGAIN, AFTER ITS WITHDRAWAL
    --- At 2d ---
    s (clock 2d)
      Rex (2)   withdrawn  forget at 15d2h = expiry 15d + 2 x clock error 1h
      Tofu (2)  visible    until 15d
    p (clock 2d, which has broken its limit)
      Rex (2)  visible  until 15d

    A withdrawn listing reappeared on p, whose clock broke its limit.

    """
  expect_report(scenario, expected, exit_code: 1)
}
