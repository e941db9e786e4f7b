// How a withdrawal spreads, is confirmed and is forgotten.
import server/scenarios
import ./helpers { expect_report }

const adoption: [u8] = embed "../../scenarios/adoption.txt"

test "an adoption through a partner, from start to finish" with scenarios {
  expected = """
    Listings last up to 14d, with up to 2 renewals. Clocks may be off by 1h.

              0s  shelter  posts Biscuit, to show until 14d
              0s  partner  gets Biscuit's listing from shelter, to show until 14d
              3d  partner  withdraws Biscuit, to remember until 42d2h
              3d  partner  notes Biscuit's adoption, to remember until 45d4h
             13d  shelter  renews Biscuit, to show until 27d
    --- At 13d ---
    shelter (clock 13d)
      Biscuit  visible  until 27d
    partner (clock 13d)
      Biscuit  noted      forget at 45d4h = clock 3d + lifetime 14d + 2 renewals x 14d + 4 x clock error 1h
      Biscuit  withdrawn  forget at 42d2h = expiry 14d + 2 renewals x 14d + 2 x clock error 1h

             13d  partner  ignores Biscuit's renewal 1 from shelter: it remembers the withdrawal
             13d  shelter  confirms Biscuit's unconfirmed withdrawal from partner, to remember until 27d2h
             13d  partner  gets Biscuit's withdrawal from shelter, to remember until 27d2h
           27d1h  partner  forgets Biscuit's withdrawal
           27d1h  partner  ignores Biscuit's listing from a replay: it has expired
           27d1h  partner  ignores Biscuit's renewal 1 from a replay: it has expired
    --- At 27d1h ---
    shelter (clock 27d1h)
      Biscuit  withdrawn  forget at 27d2h = expiry 27d + 2 x clock error 1h
    partner (clock 27d)
      Biscuit  noted  forget at 45d4h = clock 3d + lifetime 14d + 2 renewals x 14d + 4 x clock error 1h

    No withdrawn listing reappeared.

    """
  expect_report(adoption, expected)
}
