// The note that a site makes when it records the adoption of another's animal.
import server/scenarios
import ./helpers { expect_report }

test "a site whose copy lapsed while it was cut off can still record an adoption" with scenarios {
  scenario = """
    nodes shelter partner
    link shelter partner
    post shelter Rex
    cut shelter partner
    wait 13d
    renew shelter Rex
    wait 7d
    adopt partner Rex
    show
    wait 1d
    link shelter partner
    """
  expected = """
    Listings last up to 14d, with up to 3 renewals. Clocks may be off by 1h.

              0s  shelter  posts Rex, to show until 14d
              0s  partner  gets Rex's listing from shelter, to show until 14d
             13d  shelter  renews Rex, to show until 27d
             14d  partner  stops showing Rex: it has expired
           14d2h  partner  forgets Rex's listing
             20d  partner  notes Rex's adoption, to remember until 76d4h
    --- At 20d ---
    shelter (clock 20d)
      Rex  visible  until 27d
    partner (clock 20d)
      Rex  noted  forget at 76d4h = clock 20d + lifetime 14d + 3 renewals x 14d + 4 x clock error 1h

             21d  partner  withdraws Rex's renewal 1 from shelter, to remember until 55d2h
             21d  shelter  confirms Rex's unconfirmed withdrawal from partner, to remember until 27d2h
             21d  partner  gets Rex's withdrawal from shelter, to remember until 27d2h
    --- At 21d ---
    shelter (clock 21d)
      Rex  withdrawn  forget at 27d2h = expiry 27d + 2 x clock error 1h
    partner (clock 21d)
      Rex  noted      forget at 76d4h = clock 20d + lifetime 14d + 3 renewals x 14d + 4 x clock error 1h
      Rex  withdrawn  forget at 27d2h = expiry 27d + 2 x clock error 1h

    No withdrawn listing reappeared.

    """
  expect_report(scenario, expected)
}

test "a note lasts until a listing has expired on the slowest good clock" with scenarios {
  scenario = """
    renewals 0
    nodes shelter partner
    link shelter partner 30d
    wait 1d
    clock shelter +1h
    clock partner -1h
    post shelter Rex
    adopt partner Rex
    clock partner +1h
    wait 14d1h59m59s
    show
    wait 1s
    clock partner -1h
    replay partner Rex
    """
  expected = """
    Listings last up to 14d, with up to 0 renewals. Clocks may be off by 1h.

              1d  shelter  posts Rex, to show until 15d1h
              1d  partner  notes Rex's adoption, to remember until 15d3h
             15d  shelter  stops showing Rex: it has expired
    --- At 15d1h59m59s ---
    shelter (clock 15d2h59m59s)
      Rex  expired  forget at 15d3h = expiry 15d1h + 2 x clock error 1h
    partner (clock 15d2h59m59s)
      Rex  noted  forget at 15d3h = clock 23h + lifetime 14d + 0 renewals x 14d + 4 x clock error 1h

           15d2h  shelter  forgets Rex's listing
           15d2h  partner  forgets Rex's adoption
           15d2h  partner  ignores Rex's listing from a replay: it has expired
    --- At 15d2h ---
    shelter (clock 15d3h)
      nothing
    partner (clock 15d1h)
      nothing

    No withdrawn listing reappeared.

    """
  expect_report(scenario, expected)
}

test "a second note replaces the first and survives a crash, but a poster or a refused post has none"
    with scenarios {
  scenario = """
    nodes shelter partner foster
    post shelter Rex 1d
    post shelter Tom 15d
    link partner foster
    wait 2d
    adopt shelter Rex
    adopt partner Tom
    adopt partner Rex
    wait 1d
    adopt partner Rex
    crash partner
    restart partner
    """
  expected = """
    Listings last up to 14d, with up to 3 renewals. Clocks may be off by 1h.

              0s  shelter  posts Rex, to show until 1d
              0s  shelter  can't post Tom: a lifetime must be above zero, and at most the longest lifetime
              1d  shelter  stops showing Rex: it has expired
            1d2h  shelter  forgets Rex's listing
              2d  shelter  can't withdraw Rex: it has no such listing
              2d  partner  can't withdraw Tom: it has no such listing
              2d  partner  notes Rex's adoption, to remember until 58d4h
              3d  partner  notes Rex's adoption, to remember until 59d4h
    --- At 3d ---
    shelter (clock 3d)
      nothing
    partner (clock 3d)
      Rex  noted  forget at 59d4h = clock 3d + lifetime 14d + 3 renewals x 14d + 4 x clock error 1h
    foster (clock 3d)
      nothing

    No withdrawn listing reappeared.

    """
  expect_report(scenario, expected)
}

test "an expired listing leaves a note alone, and so does a withdrawal" with scenarios {
  scenario = """
    nodes shelter partner
    link shelter partner
    post shelter Rex
    cut shelter partner
    wait 13d
    renew shelter Rex
    wait 7d
    adopt partner Rex
    replay partner Rex
    adopt shelter Rex
    show
    link shelter partner
    """
  expected = """
    Listings last up to 14d, with up to 3 renewals. Clocks may be off by 1h.

              0s  shelter  posts Rex, to show until 14d
              0s  partner  gets Rex's listing from shelter, to show until 14d
             13d  shelter  renews Rex, to show until 27d
             14d  partner  stops showing Rex: it has expired
           14d2h  partner  forgets Rex's listing
             20d  partner  notes Rex's adoption, to remember until 76d4h
             20d  partner  ignores Rex's listing from a replay: it has expired
             20d  shelter  withdraws Rex, to remember until 27d2h
    --- At 20d ---
    shelter (clock 20d)
      Rex  withdrawn  forget at 27d2h = expiry 27d + 2 x clock error 1h
    partner (clock 20d)
      Rex  noted  forget at 76d4h = clock 20d + lifetime 14d + 3 renewals x 14d + 4 x clock error 1h

             20d  partner  gets Rex's withdrawal from shelter, to remember until 27d2h
    --- At 20d ---
    shelter (clock 20d)
      Rex  withdrawn  forget at 27d2h = expiry 27d + 2 x clock error 1h
    partner (clock 20d)
      Rex  noted      forget at 76d4h = clock 20d + lifetime 14d + 3 renewals x 14d + 4 x clock error 1h
      Rex  withdrawn  forget at 27d2h = expiry 27d + 2 x clock error 1h

    No withdrawn listing reappeared.

    """
  expect_report(scenario, expected)
}

test "a listing that arrives after its note is withdrawn, and every peer is told" with scenarios {
  scenario = """
    nodes shelter partner foster
    link shelter partner 2d
    link partner foster
    post shelter Rex
    wait 1d
    adopt partner Rex
    wait 1d
    show
    wait 2d
    """
  expected = """
    Listings last up to 14d, with up to 3 renewals. Clocks may be off by 1h.

    --- At 2d ---
    shelter (clock 2d)
      Rex  visible  until 14d
    partner (clock 2d)
      Rex  noted      forget at 57d4h = clock 1d + lifetime 14d + 3 renewals x 14d + 4 x clock error 1h
      Rex  withdrawn  forget at 56d2h = expiry 14d + 3 renewals x 14d + 2 x clock error 1h
    foster (clock 2d)
      Rex  withdrawn  forget at 56d2h = expiry 14d + 3 renewals x 14d + 2 x clock error 1h

    --- At 4d ---
    shelter (clock 4d)
      Rex  withdrawn  forget at 14d2h = expiry 14d + 2 x clock error 1h
    partner (clock 4d)
      Rex  noted      forget at 57d4h = clock 1d + lifetime 14d + 3 renewals x 14d + 4 x clock error 1h
      Rex  withdrawn  forget at 56d2h = expiry 14d + 3 renewals x 14d + 2 x clock error 1h
    foster (clock 4d)
      Rex  withdrawn  forget at 56d2h = expiry 14d + 3 renewals x 14d + 2 x clock error 1h

    No withdrawn listing reappeared.

    """
  expect_report(scenario, expected, options: "--quiet")
}

test "an adoption after a drop takes that animal down everywhere, and no other" with scenarios {
  scenario = """
    nodes s h p
    link s h
    link h p
    post s Rex
    post s Tofu
    wait 1d
    drop p Rex
    drop p Tofu
    wait 1d
    adopt p Rex
    """
  expected = """
    Listings last up to 14d, with up to 3 renewals. Clocks may be off by 1h.

              0s  s  posts Rex, to show until 14d
              0s  h  gets Rex's listing from s, to show until 14d
              0s  p  gets Rex's listing from h, to show until 14d
              0s  s  posts Tofu, to show until 14d
              0s  h  gets Tofu's listing from s, to show until 14d
              0s  p  gets Tofu's listing from h, to show until 14d
              1d  p  drops Rex
              1d  p  drops Tofu
              2d  p  notes Rex's adoption, to remember until 58d4h
              2d  p  withdraws Rex's listing from h, to remember until 56d2h
              2d  h  gets Rex's unconfirmed withdrawal from p, to remember until 56d2h
              2d  s  confirms Rex's unconfirmed withdrawal from h, to remember until 14d2h
              2d  h  gets Rex's withdrawal from s, to remember until 14d2h
              2d  p  gets Rex's withdrawal from h, to remember until 14d2h
    --- At 2d ---
    s (clock 2d)
      Rex   withdrawn  forget at 14d2h = expiry 14d + 2 x clock error 1h
      Tofu  visible    until 14d
    h (clock 2d)
      Rex   withdrawn  forget at 14d2h = expiry 14d + 2 x clock error 1h
      Tofu  visible    until 14d
    p (clock 2d)
      Rex  noted      forget at 58d4h = clock 2d + lifetime 14d + 3 renewals x 14d + 4 x clock error 1h
      Rex  withdrawn  forget at 14d2h = expiry 14d + 2 x clock error 1h

    No withdrawn listing reappeared.

    """
  expect_report(scenario, expected)
}

test "a peer's record takes the link's delay to reach the site that noted the adoption"
    with scenarios {
  scenario = """
    nodes s p
    link s p 2h
    post s Rex
    wait 1d
    drop p Rex
    adopt p Rex
    wait 3h
    show
    wait 3h
    """
  expected = """
    Listings last up to 14d, with up to 3 renewals. Clocks may be off by 1h.

              0s  s  posts Rex, to show until 14d
              2h  p  gets Rex's listing from s, to show until 14d
              1d  p  drops Rex
              1d  p  notes Rex's adoption, to remember until 57d4h
            1d2h  p  withdraws Rex's listing from s, to remember until 56d2h
    --- At 1d3h ---
    s (clock 1d3h)
      Rex  visible  until 14d
    p (clock 1d3h)
      Rex  noted      forget at 57d4h = clock 1d + lifetime 14d + 3 renewals x 14d + 4 x clock error 1h
      Rex  withdrawn  forget at 56d2h = expiry 14d + 3 renewals x 14d + 2 x clock error 1h

            1d4h  s  confirms Rex's unconfirmed withdrawal from p, to remember until 14d2h
            1d6h  p  gets Rex's withdrawal from s, to remember until 14d2h
    --- At 1d6h ---
    s (clock 1d6h)
      Rex  withdrawn  forget at 14d2h = expiry 14d + 2 x clock error 1h
    p (clock 1d6h)
      Rex  noted      forget at 57d4h = clock 1d + lifetime 14d + 3 renewals x 14d + 4 x clock error 1h
      Rex  withdrawn  forget at 14d2h = expiry 14d + 2 x clock error 1h

    No withdrawn listing reappeared.

    """
  expect_report(scenario, expected)
}

test "an adoption gets no expired listing, and nothing from a peer that's down or cut off"
    with scenarios {
  scenario = """
    nodes s h p
    link s p
    post s Rex
    post s Tofu 1d
    link h p
    wait 1h
    drop p Rex
    drop p Tofu
    wait 1d
    adopt p Tofu
    cut s p
    crash h
    adopt p Rex
    wait 1d
    show
    restart h
    """
  expected = """
    Listings last up to 14d, with up to 3 renewals. Clocks may be off by 1h.

              0s  s  posts Rex, to show until 14d
              0s  p  gets Rex's listing from s, to show until 14d
              0s  s  posts Tofu, to show until 1d
              0s  p  gets Tofu's listing from s, to show until 1d
              0s  h  gets Rex's listing from p, to show until 14d
              0s  h  gets Tofu's listing from p, to show until 1d
              1h  p  drops Rex
              1h  p  drops Tofu
              1d  s  stops showing Tofu: it has expired
              1d  h  stops showing Tofu: it has expired
            1d1h  p  notes Tofu's adoption, to remember until 57d5h
            1d1h  p  notes Rex's adoption, to remember until 57d5h
            1d2h  s  forgets Tofu's listing
    --- At 2d1h ---
    s (clock 2d1h)
      Rex  visible  until 14d
    h (down, clock 2d1h)
      Rex   offline  until 14d
      Tofu  expired  forget at 1d2h = expiry 1d + 2 x clock error 1h
    p (clock 2d1h)
      Rex   noted  forget at 57d5h = clock 1d1h + lifetime 14d + 3 renewals x 14d + 4 x clock error 1h
      Tofu  noted  forget at 57d5h = clock 1d1h + lifetime 14d + 3 renewals x 14d + 4 x clock error 1h

            2d1h  h  forgets Tofu's listing
            2d1h  p  withdraws Rex's listing from h, to remember until 56d2h
            2d1h  h  gets Rex's unconfirmed withdrawal from p, to remember until 56d2h
    --- At 2d1h ---
    s (clock 2d1h)
      Rex  visible  until 14d
    h (clock 2d1h)
      Rex  withdrawn  forget at 56d2h = expiry 14d + 3 renewals x 14d + 2 x clock error 1h
    p (clock 2d1h)
      Rex   noted      forget at 57d5h = clock 1d1h + lifetime 14d + 3 renewals x 14d + 4 x clock error 1h
      Rex   withdrawn  forget at 56d2h = expiry 14d + 3 renewals x 14d + 2 x clock error 1h
      Tofu  noted      forget at 57d5h = clock 1d1h + lifetime 14d + 3 renewals x 14d + 4 x clock error 1h

    No withdrawn listing reappeared.

    """
  expect_report(scenario, expected)
}
