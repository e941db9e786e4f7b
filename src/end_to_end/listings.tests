// Posting, renewing and expiring.
import server/scenarios
import ./helpers { expect_report }

test "a step that breaks the rules is refused with its reason, and the run goes on" with scenarios {
  scenario = """
    renewals 1
    nodes shelter mirror
    post shelter Rex 14d1s
    renew shelter Rex
    replay mirror Rex
    post shelter Olive 1d
    post shelter Tofu 2d
    adopt mirror Tofu
    renew shelter Tofu 14d1s
    renew shelter Tofu 0s
    renew shelter Tofu 2d
    renew shelter Tofu 14d
    wait 1d
    renew shelter Olive
    renew shelter Tofu
    adopt shelter Tofu
    adopt shelter Tofu
    crash mirror
    post mirror Mochi
    """
  bad_lifetime = "a lifetime must be above zero, and at most the longest lifetime"
  expected = """
    Listings last up to 14d, with up to 1 renewal. Clocks may be off by 1h.

              0s  shelter  can't post Rex: {bad_lifetime}
              0s  shelter  can't renew Rex: it has no such listing
              0s  shelter  posts Olive, to show until 1d
              0s  shelter  posts Tofu, to show until 2d
              0s  mirror   notes Tofu's adoption, to remember until 28d4h
              0s  shelter  can't renew Tofu: {bad_lifetime}
              0s  shelter  can't renew Tofu: {bad_lifetime}
              0s  shelter  can't renew Tofu: the listing already lasts that long
              0s  shelter  renews Tofu, to show until 14d
              1d  shelter  stops showing Olive: it has expired
              1d  shelter  can't renew Olive: the listing has expired
              1d  shelter  can't renew Tofu: no renewals are left
              1d  shelter  withdraws Tofu, to remember until 14d2h
              1d  shelter  can't withdraw Tofu: the listing was withdrawn
              1d  mirror   can't post Mochi: it's down
    --- At 1d ---
    shelter (clock 1d)
      Olive  expired    forget at 1d2h = expiry 1d + 2 x clock error 1h
      Tofu   withdrawn  forget at 14d2h = expiry 14d + 2 x clock error 1h
    mirror (down, clock 1d)
      Tofu  noted  forget at 28d4h = clock 0s + lifetime 14d + 1 renewal x 14d + 4 x clock error 1h

    No withdrawn listing reappeared.

    """
  expect_report(scenario, expected)
}
