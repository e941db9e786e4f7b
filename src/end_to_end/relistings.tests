// Listing an animal again, with `relist` or `return`.
import server/scenarios { run_command }
import ./helpers { expect_report, with_scenario }

test "an animal is relisted when its renewals run out, and has them all again" with scenarios {
  scenario = """
    renewals 1
    nodes shelter partner
    link shelter partner
    post shelter Rex
    wait 13d
    renew shelter Rex
    wait 13d
    renew shelter Rex
    relist shelter Rex 7d
    show
    wait 6d
    renew shelter Rex
    adopt partner Rex
    """
  expected = """
    Listings last up to 14d, with up to 1 renewal. Clocks may be off by 1h.

              0s  shelter  posts Rex, to show until 14d
              0s  partner  gets Rex's listing from shelter, to show until 14d
             13d  shelter  renews Rex, to show until 27d
             13d  partner  gets Rex's renewal 1 from shelter, to show until 27d
             26d  shelter  can't renew Rex: no renewals are left
             26d  shelter  relists Rex (2), to show until 33d
             26d  partner  gets Rex (2)'s listing from shelter, to show until 33d
    --- At 26d ---
    shelter (clock 26d)
      Rex (2)  visible  until 33d
    partner (clock 26d)
      Rex (2)  visible  until 33d

             32d  shelter  renews Rex (2), to show until 46d
             32d  partner  gets Rex (2)'s renewal 1 from shelter, to show until 46d
             32d  partner  withdraws Rex (2), to remember until 46d2h
             32d  partner  notes Rex's adoption, to remember until 60d4h
             32d  shelter  confirms Rex (2)'s unconfirmed withdrawal from partner, to remember until 46d2h
             32d  partner  gets Rex (2)'s withdrawal from shelter, to remember until 46d2h
    --- At 32d ---
    shelter (clock 32d)
      Rex (2)  withdrawn  forget at 46d2h = expiry 46d + 2 x clock error 1h
    partner (clock 32d)
      Rex      noted      forget at 60d4h = clock 32d + lifetime 14d + 1 renewal x 14d + 4 x clock error 1h
      Rex (2)  withdrawn  forget at 46d2h = expiry 46d + 2 x clock error 1h

    No withdrawn listing reappeared.

    """
  expect_report(scenario, expected)
}

test "a relisting or a return is refused for the first reason that applies" with scenarios {
  scenario = """
    nodes shelter partner
    post shelter Rex 3d
    post shelter Tom 15d
    return partner Tom
    return partner Rex
    relist shelter Rex 15d
    relist shelter Rex 3d
    adopt shelter Rex
    wait 1d
    return shelter Rex 2d
    wait 3d
    relist shelter Rex 0s
    crash shelter
    return shelter Rex
    restart shelter
    return shelter Rex 1d
    wait 2d
    relist shelter Rex
    """
  expected = """
    Listings last up to 14d, with up to 3 renewals. Clocks may be off by 1h.

              0s  shelter  posts Rex, to show until 3d
              0s  shelter  can't post Tom: a lifetime must be above zero, and at most the longest lifetime
              0s  partner  can't return Tom: it has no such listing
              0s  partner  can't return Rex: only its poster can
              0s  shelter  can't relist Rex: a lifetime must be above zero, and at most the longest lifetime
              0s  shelter  can't relist Rex: the listing already lasts that long
              0s  shelter  withdraws Rex, to remember until 3d2h
              1d  shelter  can't return Rex: the listing already lasts that long
            3d2h  shelter  forgets Rex's withdrawal
              4d  shelter  can't relist Rex: the listing was withdrawn
              4d  shelter  can't return Rex: it's down
              4d  shelter  relists Rex (2) after its return, to show until 5d
              5d  shelter  stops showing Rex (2): it has expired
            5d2h  shelter  forgets Rex (2)'s listing
              6d  shelter  relists Rex (3), to show until 20d
    --- At 6d ---
    shelter (clock 6d)
      Rex (3)  visible  until 20d
    partner (clock 6d)
      nothing

    No withdrawn listing reappeared.

    """
  expect_report(scenario, expected)
}

test "a poster withdraws its relisting when it hears of an earlier listing's withdrawal"
    with scenarios {
  scenario = """
    nodes shelter partner
    link shelter partner 2d
    post shelter Rex
    wait 9d
    adopt partner Rex
    cut shelter partner
    wait 1d
    relist shelter Rex
    wait 1d
    """
  expected = """
    Listings last up to 14d, with up to 3 renewals. Clocks may be off by 1h.

              0s  shelter  posts Rex, to show until 14d
              2d  partner  gets Rex's listing from shelter, to show until 14d
              9d  partner  withdraws Rex, to remember until 56d2h
              9d  partner  notes Rex's adoption, to remember until 65d4h
             10d  shelter  relists Rex (2), to show until 24d
             11d  shelter  withdraws Rex (2) on Rex's unconfirmed withdrawal from partner, to remember until 24d2h
    --- At 11d ---
    shelter (clock 11d)
      Rex (2)  withdrawn  forget at 24d2h = expiry 24d + 2 x clock error 1h
    partner (clock 11d)
      Rex  noted      forget at 65d4h = clock 9d + lifetime 14d + 3 renewals x 14d + 4 x clock error 1h
      Rex  withdrawn  forget at 56d2h = expiry 14d + 3 renewals x 14d + 2 x clock error 1h

    No withdrawn listing reappeared.

    """
  expect_report(scenario, expected)
}

test "a mirror withdraws a relisting on a very late withdrawal, and tells its sender"
    with scenarios {
  scenario = """
    nodes shelter partner mirror
    link shelter partner
    post shelter Rex
    cut shelter partner
    link partner mirror 100d
    adopt partner Rex
    wait 99d
    link partner mirror
    link shelter mirror
    relist shelter Rex
    wait 1d
    """
  events = """
            100d  mirror   ignores Rex's listing from partner: it knows of a later listing
            100d  mirror   withdraws Rex (2) on Rex's unconfirmed withdrawal from partner, to remember until 155d2h
            100d  partner  gets Rex (2)'s unconfirmed withdrawal from mirror, to remember until 155d2h
            100d  shelter  confirms Rex (2)'s unconfirmed withdrawal from mirror, to remember until 113d2h
    """
  with_scenario(scenario, () => { expect run_command("run in").stdout.contains(events) })
}

test "a site that only heard of a withdrawal also withdraws a relisting" with scenarios {
  scenario = """
    nodes shelter foster partner
    link shelter foster
    link foster partner
    post shelter Rex
    cut shelter foster
    adopt partner Rex
    cut foster partner
    wait 1d
    relist shelter Rex
    link shelter foster 1h
    wait 2h
    """
  expected = """
    Listings last up to 14d, with up to 3 renewals. Clocks may be off by 1h.

              0s  shelter  posts Rex, to show until 14d
              0s  foster   gets Rex's listing from shelter, to show until 14d
              0s  partner  gets Rex's listing from foster, to show until 14d
              0s  partner  withdraws Rex, to remember until 56d2h
              0s  partner  notes Rex's adoption, to remember until 56d4h
              0s  foster   gets Rex's unconfirmed withdrawal from partner, to remember until 56d2h
              1d  shelter  relists Rex (2), to show until 15d
            1d1h  foster   withdraws Rex (2)'s listing from shelter, to remember until 57d2h
            1d1h  shelter  withdraws Rex (2) on Rex's unconfirmed withdrawal from foster, to remember until 15d2h
            1d2h  foster   gets Rex (2)'s withdrawal from shelter, to remember until 15d2h
    --- At 1d2h ---
    shelter (clock 1d2h)
      Rex (2)  withdrawn  forget at 15d2h = expiry 15d + 2 x clock error 1h
    foster (clock 1d2h)
      Rex (2)  withdrawn  forget at 15d2h = expiry 15d + 2 x clock error 1h
    partner (clock 1d2h)
      Rex  noted      forget at 56d4h = clock 0s + lifetime 14d + 3 renewals x 14d + 4 x clock error 1h
      Rex  withdrawn  forget at 56d2h = expiry 14d + 3 renewals x 14d + 2 x clock error 1h

    No withdrawn listing reappeared.

    """
  expect_report(scenario, expected)
}

test "a note withdraws a relisting after the site has forgotten its withdrawal" with scenarios {
  scenario = """
    renewals 0
    nodes shelter partner
    link shelter partner
    post shelter Rex
    cut shelter partner
    wait 10d
    adopt partner Rex
    wait 3d
    relist shelter Rex
    wait 7d
    link shelter partner
    show
    wait 5d
    """
  expected = """
    Listings last up to 14d, with up to 0 renewals. Clocks may be off by 1h.

              0s  shelter  posts Rex, to show until 14d
              0s  partner  gets Rex's listing from shelter, to show until 14d
             10d  partner  withdraws Rex, to remember until 14d2h
             10d  partner  notes Rex's adoption, to remember until 24d4h
             13d  shelter  relists Rex (2), to show until 27d
           14d2h  partner  forgets Rex's unconfirmed withdrawal
             20d  partner  withdraws Rex (2)'s listing from shelter, to remember until 27d2h
             20d  shelter  confirms Rex (2)'s unconfirmed withdrawal from partner, to remember until 27d2h
             20d  partner  gets Rex (2)'s withdrawal from shelter, to remember until 27d2h
    --- At 20d ---
    shelter (clock 20d)
      Rex (2)  withdrawn  forget at 27d2h = expiry 27d + 2 x clock error 1h
    partner (clock 20d)
      Rex      noted      forget at 24d4h = clock 10d + lifetime 14d + 0 renewals x 14d + 4 x clock error 1h
      Rex (2)  withdrawn  forget at 27d2h = expiry 27d + 2 x clock error 1h

           24d4h  partner  forgets Rex's adoption
    --- At 25d ---
    shelter (clock 25d)
      Rex (2)  withdrawn  forget at 27d2h = expiry 27d + 2 x clock error 1h
    partner (clock 25d)
      Rex (2)  withdrawn  forget at 27d2h = expiry 27d + 2 x clock error 1h

    No withdrawn listing reappeared.

    """
  expect_report(scenario, expected)
}

test "a site with neither withdrawal nor note left shows a relisting, which is no reappearance"
    with scenarios {
  scenario = """
    renewals 0
    nodes shelter partner
    link shelter partner
    post shelter Rex
    cut shelter partner
    adopt partner Rex
    wait 13d
    relist shelter Rex
    wait 2d
    link shelter partner
    replay partner Rex
    """
  expected = """
    Listings last up to 14d, with up to 0 renewals. Clocks may be off by 1h.

              0s  shelter  posts Rex, to show until 14d
              0s  partner  gets Rex's listing from shelter, to show until 14d
              0s  partner  withdraws Rex, to remember until 14d2h
              0s  partner  notes Rex's adoption, to remember until 14d4h
             13d  shelter  relists Rex (2), to show until 27d
           14d2h  partner  forgets Rex's unconfirmed withdrawal
           14d4h  partner  forgets Rex's adoption
             15d  partner  gets Rex (2)'s listing from shelter, to show until 27d
             15d  partner  ignores Rex's listing from a replay: it knows of a later listing
             15d  partner  ignores Rex (2)'s listing from a replay: it knows that already
    --- At 15d ---
    shelter (clock 15d)
      Rex (2)  visible  until 27d
    partner (clock 15d)
      Rex (2)  visible  until 27d

    No withdrawn listing reappeared.

    """
  expect_report(scenario, expected)
}

test "a returned animal is listed again, and no message from its last stay takes it down"
    with scenarios {
  scenario = """
    nodes shelter partner
    link shelter partner
    post shelter Rex
    wait 1d
    adopt shelter Rex
    wait 4d
    return shelter Rex
    replay partner Rex
    replay shelter Rex withdrawals
    show
    wait 15d
    """
  expected = """
    Listings last up to 14d, with up to 3 renewals. Clocks may be off by 1h.

              0s  shelter  posts Rex, to show until 14d
              0s  partner  gets Rex's listing from shelter, to show until 14d
              1d  shelter  withdraws Rex, to remember until 14d2h
              1d  partner  gets Rex's withdrawal from shelter, to remember until 14d2h
              5d  shelter  relists Rex (2) after its return, to show until 19d
              5d  partner  gets Rex (2)'s listing from shelter, to show until 19d
              5d  partner  ignores Rex's listing from a replay: it knows of a later listing
              5d  partner  ignores Rex's withdrawal from a replay: it knows of a later listing
              5d  partner  ignores Rex (2)'s listing from a replay: it knows that already
              5d  shelter  ignores Rex's withdrawal from a replay: it knows of a later listing
    --- At 5d ---
    shelter (clock 5d)
      Rex (2)  visible  until 19d
    partner (clock 5d)
      Rex (2)  visible  until 19d

             19d  shelter  stops showing Rex (2): it has expired
             19d  partner  stops showing Rex (2): it has expired
           19d2h  shelter  forgets Rex (2)'s listing
           19d2h  partner  forgets Rex (2)'s listing
    --- At 20d ---
    shelter (clock 20d)
      nothing
    partner (clock 20d)
      nothing

    No withdrawn listing reappeared.

    """
  expect_report(scenario, expected)
}

test "a note withdraws a return up to twice the clock error after it, and no later" with scenarios {
  scenario = """
    nodes shelter partner
    link shelter partner
    post shelter Rex
    wait 1d
    adopt partner Rex
    wait 2h
    return shelter Rex
    wait 1s
    return shelter Rex
    """
  expected = """
    Listings last up to 14d, with up to 3 renewals. Clocks may be off by 1h.

              0s  shelter  posts Rex, to show until 14d
              0s  partner  gets Rex's listing from shelter, to show until 14d
              1d  partner  withdraws Rex, to remember until 56d2h
              1d  partner  notes Rex's adoption, to remember until 57d4h
              1d  shelter  confirms Rex's unconfirmed withdrawal from partner, to remember until 14d2h
              1d  partner  gets Rex's withdrawal from shelter, to remember until 14d2h
            1d2h  shelter  relists Rex (2) after its return, to show until 15d2h
            1d2h  partner  withdraws Rex (2)'s listing from shelter, to remember until 57d4h
            1d2h  shelter  confirms Rex (2)'s unconfirmed withdrawal from partner, to remember until 15d4h
            1d2h  partner  gets Rex (2)'s withdrawal from shelter, to remember until 15d4h
          1d2h1s  shelter  relists Rex (3) after its return, to show until 15d2h1s
          1d2h1s  partner  gets Rex (3)'s listing from shelter, to show until 15d2h1s
    --- At 1d2h1s ---
    shelter (clock 1d2h1s)
      Rex (3)  visible  until 15d2h1s
    partner (clock 1d2h1s)
      Rex      noted    forget at 57d4h = clock 1d + lifetime 14d + 3 renewals x 14d + 4 x clock error 1h
      Rex (3)  visible  until 15d2h1s

    No withdrawn listing reappeared.

    """
  expect_report(scenario, expected)
}

test "a poster whose clock jumped ahead loses its listing, and can only list it again"
    with scenarios {
  scenario = """
    nodes shelter partner
    link shelter partner
    post shelter Rex
    wait 1d
    clock shelter +20d
    clock shelter 0s
    restart partner
    renew shelter Rex
    adopt shelter Rex
    relist shelter Rex
    """
  expected = """
    Listings last up to 14d, with up to 3 renewals. Clocks may be off by 1h.

              0s  shelter  posts Rex, to show until 14d
              0s  partner  gets Rex's listing from shelter, to show until 14d
              1d  shelter  stops showing Rex: it has expired
              1d  shelter  forgets Rex's listing
              1d  shelter  ignores Rex's listing from partner: the listing is its own
              1d  shelter  can't renew Rex: it has no such listing
              1d  shelter  can't withdraw Rex: it has no such listing
              1d  shelter  relists Rex (2), to show until 15d
              1d  partner  gets Rex (2)'s listing from shelter, to show until 15d
    --- At 1d ---
    shelter (clock 1d, which has broken its limit)
      Rex (2)  visible  until 15d
    partner (clock 1d)
      Rex (2)  visible  until 15d

    No withdrawn listing reappeared.

    """
  expect_report(scenario, expected)
}

test "an adoption that's recorded after a return ends the new stay" with scenarios {
  scenario = """
    nodes shelter partner
    link shelter partner
    post shelter Rex
    adopt shelter Rex
    wait 3d
    return shelter Rex
    wait 1d
    adopt partner Rex
    relist shelter Rex
    """
  expected = """
    Listings last up to 14d, with up to 3 renewals. Clocks may be off by 1h.

              0s  shelter  posts Rex, to show until 14d
              0s  partner  gets Rex's listing from shelter, to show until 14d
              0s  shelter  withdraws Rex, to remember until 14d2h
              0s  partner  gets Rex's withdrawal from shelter, to remember until 14d2h
              3d  shelter  relists Rex (2) after its return, to show until 17d
              3d  partner  gets Rex (2)'s listing from shelter, to show until 17d
              4d  partner  withdraws Rex (2), to remember until 59d2h
              4d  partner  notes Rex's adoption, to remember until 60d4h
              4d  shelter  confirms Rex (2)'s unconfirmed withdrawal from partner, to remember until 17d2h
              4d  partner  gets Rex (2)'s withdrawal from shelter, to remember until 17d2h
              4d  shelter  can't relist Rex: the listing was withdrawn
    --- At 4d ---
    shelter (clock 4d)
      Rex (2)  withdrawn  forget at 17d2h = expiry 17d + 2 x clock error 1h
    partner (clock 4d)
      Rex      noted      forget at 60d4h = clock 4d + lifetime 14d + 3 renewals x 14d + 4 x clock error 1h
      Rex (2)  withdrawn  forget at 17d2h = expiry 17d + 2 x clock error 1h

    No withdrawn listing reappeared.

    """
  expect_report(scenario, expected)
}
