// How a withdrawal spreads, is confirmed and is forgotten.
import server/scenarios
import ./helpers { expect_report }

const adoption: [u8] = embed "../../scenarios/adoption.txt"

test "an adoption through a partner, from start to finish" with scenarios {
  expected = """
    Listings last up to 14d, with up to 2 renewals. Clocks may be off by 1h.

              0s  shelter  posts Biscuit, to show until 14d
              0s  partner  gets Biscuit's listing from shelter, to show until 14d
              3d  partner  withdraws Biscuit, to remember until 42d2h
              3d  partner  notes Biscuit's adoption, to remember until 45d4h
             13d  shelter  renews Biscuit, to show until 27d
    --- At 13d ---
    shelter (clock 13d)
      Biscuit  visible  until 27d
    partner (clock 13d)
      Biscuit  noted      forget at 45d4h = clock 3d + lifetime 14d + 2 renewals x 14d + 4 x clock error 1h
      Biscuit  withdrawn  forget at 42d2h = expiry 14d + 2 renewals x 14d + 2 x clock error 1h

             13d  partner  ignores Biscuit's renewal 1 from shelter: it remembers the withdrawal
             13d  shelter  confirms Biscuit's unconfirmed withdrawal from partner, to remember until 27d2h
             13d  partner  gets Biscuit's withdrawal from shelter, to remember until 27d2h
           27d1h  partner  forgets Biscuit's withdrawal
           27d1h  partner  ignores Biscuit's listing from a replay: it has expired
           27d1h  partner  ignores Biscuit's renewal 1 from a replay: it has expired
    --- At 27d1h ---
    shelter (clock 27d1h)
      Biscuit  withdrawn  forget at 27d2h = expiry 27d + 2 x clock error 1h
    partner (clock 27d)
      Biscuit  noted  forget at 45d4h = clock 3d + lifetime 14d + 2 renewals x 14d + 4 x clock error 1h

    No withdrawn listing reappeared.

    """
  expect_report(adoption, expected)
}

test "a site that missed a withdrawal gets it on restart, and forgets it on time" with scenarios {
  scenario = """
    lifetime 7d
    clock-error 10m
    nodes shelter partner
    link shelter partner 1h
    post shelter Rex
    wait 1d
    crash partner
    adopt shelter Rex
    wait 1d
    show
    restart partner
    wait 5d20m
    """
  expected = """
    Listings last up to 7d, with up to 3 renewals. Clocks may be off by 10m.

              0s  shelter  posts Rex, to show until 7d
              1h  partner  gets Rex's listing from shelter, to show until 7d
              1d  shelter  withdraws Rex, to remember until 7d20m
            1d1h  partner  misses Rex's withdrawal from shelter: it's down
    --- At 2d ---
    shelter (clock 2d)
      Rex  withdrawn  forget at 7d20m = expiry 7d + 2 x clock error 10m
    partner (down, clock 2d)
      Rex  offline  until 7d

            2d1h  shelter  ignores Rex's listing from partner: it remembers the withdrawal
            2d1h  partner  gets Rex's withdrawal from shelter, to remember until 7d20m
           7d20m  shelter  forgets Rex's withdrawal
           7d20m  partner  forgets Rex's withdrawal
    --- At 7d20m ---
    shelter (clock 7d20m)
      nothing
    partner (clock 7d20m)
      nothing

    No withdrawn listing reappeared.

    """
  expect_report(scenario, expected)
}

test "a site passes on a withdrawal that's falling due only once" with scenarios {
  scenario = """
    lifetime 10h
    renewals 1
    nodes s a b hub far
    post s Rex
    link s a
    cut s a
    adopt a Rex
    wait 9h
    renew s Rex
    link s b
    cut s b
    adopt b Rex
    wait 11h
    link hub far
    link a hub
    cut a hub
    link b hub
    cut b hub
    wait 1h
    link a hub
    replay hub Rex withdrawals
    """
  expected = """
    Listings last up to 10h, with up to 1 renewal. Clocks may be off by 1h.

              0s  s    posts Rex, to show until 10h
              0s  a    gets Rex's listing from s, to show until 10h
              0s  a    withdraws Rex, to remember until 22h
              0s  a    notes Rex's adoption, to remember until 1d
              9h  s    renews Rex, to show until 19h
              9h  b    gets Rex's renewal 1 from s, to show until 19h
              9h  b    withdraws Rex, to remember until 21h
              9h  b    notes Rex's adoption, to remember until 1d9h
             19h  s    stops showing Rex: it has expired
             20h  hub  gets Rex's unconfirmed withdrawal from a, to remember until 22h
             20h  far  gets Rex's unconfirmed withdrawal from hub, to remember until 22h
             20h  hub  gets Rex's unconfirmed withdrawal from b, to remember until 21h
             20h  far  gets Rex's unconfirmed withdrawal from hub, to remember until 21h
             21h  s    forgets Rex's renewal 1
             21h  b    forgets Rex's unconfirmed withdrawal
             21h  hub  forgets Rex's unconfirmed withdrawal
             21h  far  forgets Rex's unconfirmed withdrawal
             21h  hub  gets Rex's unconfirmed withdrawal from a, to remember until 22h
             21h  hub  ignores Rex's unconfirmed withdrawal from a replay: it knows that already
             21h  hub  ignores Rex's unconfirmed withdrawal from a replay: every version of the listing has expired
    --- At 21h ---
    s (clock 21h)
      nothing
    a (clock 21h)
      Rex  noted      forget at 1d = clock 0s + lifetime 10h + 1 renewal x 10h + 4 x clock error 1h
      Rex  withdrawn  forget at 22h = expiry 10h + 1 renewal x 10h + 2 x clock error 1h
    b (clock 21h)
      Rex  noted  forget at 1d9h = clock 9h + lifetime 10h + 1 renewal x 10h + 4 x clock error 1h
    hub (clock 21h)
      Rex  withdrawn  forget at 22h = expiry 10h + 1 renewal x 10h + 2 x clock error 1h
    far (clock 21h)
      nothing

    No withdrawn listing reappeared.

    """
  expect_report(scenario, expected)
}
