// Posting, renewing and expiring.
import server/scenarios
import ./helpers { expect_report }

test "a step that breaks the rules is refused with its reason, and the run goes on" with scenarios {
  scenario = """
    renewals 1
    nodes shelter mirror
    post shelter Rex 14d1s
    renew shelter Rex
    replay mirror Rex
    post shelter Olive 1d
    post shelter Tofu 2d
    adopt mirror Tofu
    renew shelter Tofu 14d1s
    renew shelter Tofu 0s
    renew shelter Tofu 2d
    renew shelter Tofu 14d
    wait 1d
    renew shelter Olive
    renew shelter Tofu
    adopt shelter Tofu
    adopt shelter Tofu
    crash mirror
    post mirror Mochi
    """
  bad_lifetime = "a lifetime must be above zero, and at most the longest lifetime"
  expected = """
    Listings last up to 14d, with up to 1 renewal. Clocks may be off by 1h.

              0s  shelter  can't post Rex: {bad_lifetime}
              0s  shelter  can't renew Rex: it has no such listing
              0s  shelter  posts Olive, to show until 1d
              0s  shelter  posts Tofu, to show until 2d
              0s  mirror   notes Tofu's adoption, to remember until 28d4h
              0s  shelter  can't renew Tofu: {bad_lifetime}
              0s  shelter  can't renew Tofu: {bad_lifetime}
              0s  shelter  can't renew Tofu: the listing already lasts that long
              0s  shelter  renews Tofu, to show until 14d
              1d  shelter  stops showing Olive: it has expired
              1d  shelter  can't renew Olive: the listing has expired
              1d  shelter  can't renew Tofu: no renewals are left
              1d  shelter  withdraws Tofu, to remember until 14d2h
              1d  shelter  can't withdraw Tofu: the listing was withdrawn
              1d  mirror   can't post Mochi: it's down
    --- At 1d ---
    shelter (clock 1d)
      Olive  expired    forget at 1d2h = expiry 1d + 2 x clock error 1h
      Tofu   withdrawn  forget at 14d2h = expiry 14d + 2 x clock error 1h
    mirror (down, clock 1d)
      Tofu  noted  forget at 28d4h = clock 0s + lifetime 14d + 1 renewal x 14d + 4 x clock error 1h

    No withdrawn listing reappeared.

    """
  expect_report(scenario, expected)
}

test "a listing can't be renewed as it expires, but shows again if a clock goes back"
    with scenarios {
  scenario = """
    nodes shelter partner
    link shelter partner
    post shelter Rex 1d
    wait 1d
    renew shelter Rex
    clock partner -1h
    show
    wait 3h
    """
  expected = """
    Listings last up to 14d, with up to 3 renewals. Clocks may be off by 1h.

              0s  shelter  posts Rex, to show until 1d
              0s  partner  gets Rex's listing from shelter, to show until 1d
              1d  shelter  stops showing Rex: it has expired
              1d  partner  stops showing Rex: it has expired
              1d  shelter  can't renew Rex: the listing has expired
              1d  partner  shows Rex again: its clock went back
    --- At 1d ---
    shelter (clock 1d)
      Rex  expired  forget at 1d2h = expiry 1d + 2 x clock error 1h
    partner (clock 23h)
      Rex  visible  until 1d

            1d1h  partner  stops showing Rex: it has expired
            1d2h  shelter  forgets Rex's listing
            1d3h  partner  forgets Rex's listing
    --- At 1d3h ---
    shelter (clock 1d3h)
      nothing
    partner (clock 1d2h)
      nothing

    No withdrawn listing reappeared.

    """
  expect_report(scenario, expected)
}

test "a renewal by a fast clock is ignored until good clocks could explain its expiry"
    with scenarios {
  scenario = """
    nodes shelter partner
    link shelter partner
    post shelter Rex
    wait 13d
    clock shelter +3h
    renew shelter Rex
    clock shelter 0s
    wait 59m59s
    replay partner Rex
    wait 1s
    replay partner Rex
    """
  expected = """
    Listings last up to 14d, with up to 3 renewals. Clocks may be off by 1h.

              0s  shelter  posts Rex, to show until 14d
              0s  partner  gets Rex's listing from shelter, to show until 14d
             13d  shelter  renews Rex, to show until 27d3h
             13d  partner  ignores Rex's renewal 1 from shelter: it would outlast the longest lifetime
       13d59m59s  partner  ignores Rex's listing from a replay: it knows that already
       13d59m59s  partner  ignores Rex's renewal 1 from a replay: it would outlast the longest lifetime
           13d1h  partner  ignores Rex's listing from a replay: it knows that already
           13d1h  partner  gets Rex's renewal 1 from a replay, to show until 27d3h
    --- At 13d1h ---
    shelter (clock 13d1h, which has broken its limit)
      Rex  visible  until 27d3h
    partner (clock 13d1h)
      Rex  visible  until 27d3h

    No withdrawn listing reappeared.

    """
  expect_report(scenario, expected)
}
