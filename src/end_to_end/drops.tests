// Dropping one site's copy of a listing, and what can bring it back.
import server/scenarios { run_command }
import ./helpers { expect_report, with_scenario }

test "a drop is refused for the first reason that applies" with scenarios {
  scenario = """
    nodes shelter partner mirror
    link shelter partner 1h
    post shelter Rex
    post shelter Tom 15d
    wait 1d
    drop shelter Tom
    drop shelter Rex
    adopt mirror Rex
    drop mirror Rex
    crash mirror
    drop mirror Rex
    adopt shelter Rex
    wait 1d
    drop shelter Rex
    drop partner Rex
    """
  expected = """
    Listings last up to 14d, with up to 3 renewals. Clocks may be off by 1h.

              0s  shelter  posts Rex, to show until 14d
              0s  shelter  can't post Tom: a lifetime must be above zero, and at most the longest lifetime
              1h  partner  gets Rex's listing from shelter, to show until 14d
              1d  shelter  can't drop Tom: it has no such listing
              1d  shelter  can't drop Rex: the listing is its own
              1d  mirror   notes Rex's adoption, to remember until 57d4h
              1d  mirror   can't drop Rex: it has no such listing
              1d  mirror   can't drop Rex: it's down
              1d  shelter  withdraws Rex, to remember until 14d2h
            1d1h  partner  gets Rex's withdrawal from shelter, to remember until 14d2h
              2d  shelter  can't drop Rex: the listing is its own
              2d  partner  can't drop Rex: the listing was withdrawn
    --- At 2d ---
    shelter (clock 2d)
      Rex  withdrawn  forget at 14d2h = expiry 14d + 2 x clock error 1h
    partner (clock 2d)
      Rex  withdrawn  forget at 14d2h = expiry 14d + 2 x clock error 1h
    mirror (down, clock 2d)
      Rex  noted  forget at 57d4h = clock 1d + lifetime 14d + 3 renewals x 14d + 4 x clock error 1h

    No withdrawn listing reappeared.

    """
  expect_report(scenario, expected)
}

test "a dropped listing comes back when the site catches up" with scenarios {
  scenario = """
    nodes shelter partner
    link shelter partner 1h
    post shelter Rex
    post shelter Tom
    wait 1d
    cut shelter partner
    wait 2d
    drop partner Rex
    show
    wait 4d
    link shelter partner 1h
    wait 1d
    """
  expected = """
    Listings last up to 14d, with up to 3 renewals. Clocks may be off by 1h.

              0s  shelter  posts Rex, to show until 14d
              0s  shelter  posts Tom, to show until 14d
              1h  partner  gets Rex's listing from shelter, to show until 14d
              1h  partner  gets Tom's listing from shelter, to show until 14d
              3d  partner  drops Rex
    --- At 3d ---
    shelter (clock 3d)
      Rex  visible  until 14d
      Tom  visible  until 14d
    partner (clock 3d)
      Tom  visible  until 14d

            7d1h  partner  gets Rex's listing from shelter, to show until 14d
    --- At 8d ---
    shelter (clock 8d)
      Rex  visible  until 14d
      Tom  visible  until 14d
    partner (clock 8d)
      Rex  visible  until 14d
      Tom  visible  until 14d

    No withdrawn listing reappeared.

    """
  expect_report(scenario, expected)
}

test "a drop isn't passed on, and the renewal that undoes it is" with scenarios {
  scenario = """
    nodes shelter partner mirror
    link shelter partner 1h
    link partner mirror 1h
    post shelter Rex
    wait 1d
    drop partner Rex
    wait 1d
    show
    renew shelter Rex
    wait 1d
    """
  expected = """
    Listings last up to 14d, with up to 3 renewals. Clocks may be off by 1h.

              0s  shelter  posts Rex, to show until 14d
              1h  partner  gets Rex's listing from shelter, to show until 14d
              2h  mirror   gets Rex's listing from partner, to show until 14d
              1d  partner  drops Rex
    --- At 2d ---
    shelter (clock 2d)
      Rex  visible  until 14d
    partner (clock 2d)
      nothing
    mirror (clock 2d)
      Rex  visible  until 14d

              2d  shelter  renews Rex, to show until 16d
            2d1h  partner  gets Rex's renewal 1 from shelter, to show until 16d
            2d2h  mirror   gets Rex's renewal 1 from partner, to show until 16d
    --- At 3d ---
    shelter (clock 3d)
      Rex  visible  until 16d
    partner (clock 3d)
      Rex  visible  until 16d
    mirror (clock 3d)
      Rex  visible  until 16d

    No withdrawn listing reappeared.

    """
  expect_report(scenario, expected)
}

test "a later listing is dropped by its number, and comes back on a restart" with scenarios {
  scenario = """
    nodes shelter partner
    link shelter partner 1h
    post shelter Rex
    wait 10d
    relist shelter Rex
    wait 1d
    drop partner Rex
    show
    crash partner
    wait 1d
    restart partner
    wait 1d
    """
  expected = """
    Listings last up to 14d, with up to 3 renewals. Clocks may be off by 1h.

              0s  shelter  posts Rex, to show until 14d
              1h  partner  gets Rex's listing from shelter, to show until 14d
             10d  shelter  relists Rex (2), to show until 24d
           10d1h  partner  gets Rex (2)'s listing from shelter, to show until 24d
             11d  partner  drops Rex (2)
    --- At 11d ---
    shelter (clock 11d)
      Rex (2)  visible  until 24d
    partner (clock 11d)
      nothing

           12d1h  partner  gets Rex (2)'s listing from shelter, to show until 24d
    --- At 13d ---
    shelter (clock 13d)
      Rex (2)  visible  until 24d
    partner (clock 13d)
      Rex (2)  visible  until 24d

    No withdrawn listing reappeared.

    """
  expect_report(scenario, expected)
}

test "a hidden listing that's dropped doesn't show when the clock goes back" with scenarios {
  scenario = """
    nodes shelter partner
    link shelter partner 1h
    post shelter Rex 1d
    wait 1d30m
    drop partner Rex
    drop partner Rex
    clock partner -1h
    show
    replay partner Rex
    """
  expected = """
    Listings last up to 14d, with up to 3 renewals. Clocks may be off by 1h.

              0s  shelter  posts Rex, to show until 1d
              1h  partner  gets Rex's listing from shelter, to show until 1d
              1d  shelter  stops showing Rex: it has expired
              1d  partner  stops showing Rex: it has expired
           1d30m  partner  drops Rex
           1d30m  partner  can't drop Rex: it has no such listing
    --- At 1d30m ---
    shelter (clock 1d30m)
      Rex  expired  forget at 1d2h = expiry 1d + 2 x clock error 1h
    partner (clock 23h30m)
      nothing

           1d30m  partner  gets Rex's listing from a replay, to show until 1d
    --- At 1d30m ---
    shelter (clock 1d30m)
      Rex  expired  forget at 1d2h = expiry 1d + 2 x clock error 1h
    partner (clock 23h30m)
      Rex  visible  until 1d

    No withdrawn listing reappeared.

    """
  expect_report(scenario, expected)
}

test "a message on its way undoes a drop, and a note still withdraws one" with scenarios {
  scenario = """
    nodes shelter partner
    link shelter partner 2d
    post shelter Rex
    wait 3d
    renew shelter Rex
    cut shelter partner
    wait 1d
    drop partner Rex
    wait 2d
    drop partner Rex
    adopt partner Rex
    show
    replay partner Rex listings
    """
  expected = """
    Listings last up to 14d, with up to 3 renewals. Clocks may be off by 1h.

              0s  shelter  posts Rex, to show until 14d
              2d  partner  gets Rex's listing from shelter, to show until 14d
              3d  shelter  renews Rex, to show until 17d
              4d  partner  drops Rex
              5d  partner  gets Rex's renewal 1 from shelter, to show until 17d
              6d  partner  drops Rex
              6d  partner  notes Rex's adoption, to remember until 62d4h
    --- At 6d ---
    shelter (clock 6d)
      Rex  visible  until 17d
    partner (clock 6d)
      Rex  noted  forget at 62d4h = clock 6d + lifetime 14d + 3 renewals x 14d + 4 x clock error 1h

              6d  partner  withdraws Rex's listing from a replay, to remember until 56d2h
              6d  partner  ignores Rex's renewal 1 from a replay: it remembers the withdrawal
    --- At 6d ---
    shelter (clock 6d)
      Rex  visible  until 17d
    partner (clock 6d)
      Rex  noted      forget at 62d4h = clock 6d + lifetime 14d + 3 renewals x 14d + 4 x clock error 1h
      Rex  withdrawn  forget at 56d2h = expiry 14d + 3 renewals x 14d + 2 x clock error 1h

    No withdrawn listing reappeared.

    """
  expect_report(scenario, expected)
}

test "a drop leaves a note as it is" with scenarios {
  scenario = """
    nodes shelter partner
    post shelter Rex
    wait 1d
    adopt partner Rex
    wait 19d
    return shelter Rex
    link shelter partner 1h
    wait 1d
    drop partner Rex
    show
    wait 1d
    relist shelter Rex
    wait 1d
    """
  expected = """
    Listings last up to 14d, with up to 3 renewals. Clocks may be off by 1h.

              0s  shelter  posts Rex, to show until 14d
              1d  partner  notes Rex's adoption, to remember until 57d4h
             14d  shelter  stops showing Rex: it has expired
           14d2h  shelter  forgets Rex's listing
             20d  shelter  relists Rex (2) after its return, to show until 34d
           20d1h  partner  gets Rex (2)'s listing from shelter, to show until 34d
             21d  partner  drops Rex (2)
    --- At 21d ---
    shelter (clock 21d)
      Rex (2)  visible  until 34d
    partner (clock 21d)
      Rex  noted  forget at 57d4h = clock 1d + lifetime 14d + 3 renewals x 14d + 4 x clock error 1h

             22d  shelter  relists Rex (3), to show until 36d
           22d1h  partner  gets Rex (3)'s listing from shelter, to show until 36d
    --- At 23d ---
    shelter (clock 23d)
      Rex (3)  visible  until 36d
    partner (clock 23d)
      Rex      noted    forget at 57d4h = clock 1d + lifetime 14d + 3 renewals x 14d + 4 x clock error 1h
      Rex (3)  visible  until 36d

    No withdrawn listing reappeared.

    """
  expect_report(scenario, expected)
}

test "a withdrawal that arrives after a drop is kept" with scenarios {
  scenario = """
    nodes shelter partner mirror
    link shelter partner 1h
    link partner mirror 1h
    post shelter Rex
    wait 1d
    drop partner Rex
    wait 1d
    adopt shelter Rex
    wait 1d
    replay partner Rex listings
    """
  expected = """
    Listings last up to 14d, with up to 3 renewals. Clocks may be off by 1h.

              0s  shelter  posts Rex, to show until 14d
              1h  partner  gets Rex's listing from shelter, to show until 14d
              2h  mirror   gets Rex's listing from partner, to show until 14d
              1d  partner  drops Rex
              2d  shelter  withdraws Rex, to remember until 14d2h
            2d1h  partner  gets Rex's withdrawal from shelter, to remember until 14d2h
            2d2h  mirror   gets Rex's withdrawal from partner, to remember until 14d2h
              3d  partner  ignores Rex's listing from a replay: it remembers the withdrawal
    --- At 3d ---
    shelter (clock 3d)
      Rex  withdrawn  forget at 14d2h = expiry 14d + 2 x clock error 1h
    partner (clock 3d)
      Rex  withdrawn  forget at 14d2h = expiry 14d + 2 x clock error 1h
    mirror (clock 3d)
      Rex  withdrawn  forget at 14d2h = expiry 14d + 2 x clock error 1h

    No withdrawn listing reappeared.

    """
  expect_report(scenario, expected)
}

test "after a drop, a replay brings back only a listing that's later than the withdrawn one"
    with scenarios {
  scenario = """
    nodes shelter partner
    link shelter partner
    post shelter Rex 1d
    relist shelter Rex 2d
    adopt shelter Rex
    return shelter Rex 3d
    drop partner Rex
    show
    replay partner Rex listings
    """
  events = """
              0s  partner  drops Rex (3)
    --- At 0s ---
    shelter (clock 0s)
      Rex (3)  visible  until 3d
    partner (clock 0s)
      nothing

              0s  partner  ignores Rex's listing from a replay: it remembers the withdrawal
              0s  partner  ignores Rex (2)'s listing from a replay: it remembers the withdrawal
              0s  partner  gets Rex (3)'s listing from a replay, to show until 3d
    """
  with_scenario(scenario, () => {
    output = run_command("run in")
    expect output.exit_code == 0 and output.stdout.contains(events)
  })
}

test "after a drop, a slow copy of a listing from a stay that has ended is ignored" with scenarios {
  scenario = """
    nodes shelter partner slow
    link shelter partner
    link shelter slow
    link slow partner 6d
    post shelter Rex
    cut slow partner
    wait 1d
    relist shelter Rex
    wait 1d
    adopt shelter Rex
    wait 1d
    return shelter Rex
    wait 1d
    drop partner Rex
    wait 3d
    """
  expected = """
    Listings last up to 14d, with up to 3 renewals. Clocks may be off by 1h.

              0s  shelter  posts Rex, to show until 14d
              0s  partner  gets Rex's listing from shelter, to show until 14d
              0s  slow     gets Rex's listing from shelter, to show until 14d
              1d  shelter  relists Rex (2), to show until 15d
              1d  partner  gets Rex (2)'s listing from shelter, to show until 15d
              1d  slow     gets Rex (2)'s listing from shelter, to show until 15d
              2d  shelter  withdraws Rex (2), to remember until 15d2h
              2d  partner  gets Rex (2)'s withdrawal from shelter, to remember until 15d2h
              2d  slow     gets Rex (2)'s withdrawal from shelter, to remember until 15d2h
              3d  shelter  relists Rex (3) after its return, to show until 17d
              3d  partner  gets Rex (3)'s listing from shelter, to show until 17d
              3d  slow     gets Rex (3)'s listing from shelter, to show until 17d
              4d  partner  drops Rex (3)
              6d  slow     ignores Rex's listing from partner: it knows of a later listing
              6d  partner  ignores Rex's listing from slow: it remembers the withdrawal
    --- At 7d ---
    shelter (clock 7d)
      Rex (3)  visible  until 17d
    partner (clock 7d)
      nothing
    slow (clock 7d)
      Rex (3)  visible  until 17d

    No withdrawn listing reappeared.

    """
  expect_report(scenario, expected)
}
