// What a report says, and what it leaves out.
import server/scenarios { run_command }
import ./helpers { expect_report, with_scenario }

const late_messages: [u8] = embed "../../scenarios/late-messages.txt"

test "a report lists animals by name, and hides old news unless it was replayed" with scenarios {
  scenario = """
    nodes shelter mirror
    link shelter mirror
    post shelter Tofu 1d
    post shelter Rex 1d
    renew shelter Rex 2d
    restart mirror
    replay mirror Tofu
    cut shelter mirror
    adopt mirror Rex
    wait 1d
    clock mirror -1s
    show
    """
  expected = """
    Listings last up to 14d, with up to 3 renewals. Clocks may be off by 1h.

              0s  shelter  posts Tofu, to show until 1d
              0s  mirror   gets Tofu's listing from shelter, to show until 1d
              0s  shelter  posts Rex, to show until 1d
              0s  mirror   gets Rex's listing from shelter, to show until 1d
              0s  shelter  renews Rex, to show until 2d
              0s  mirror   gets Rex's renewal 1 from shelter, to show until 2d
              0s  mirror   ignores Tofu's listing from a replay: it knows that already
              0s  mirror   withdraws Rex, to remember until 30d2h
              0s  mirror   notes Rex's adoption, to remember until 56d4h
              1d  shelter  stops showing Tofu: it has expired
              1d  mirror   stops showing Tofu: it has expired
              1d  mirror   shows Tofu again: its clock went back
    --- At 1d ---
    shelter (clock 1d)
      Rex   visible  until 2d
      Tofu  expired  forget at 1d2h = expiry 1d + 2 x clock error 1h
    mirror (clock 23h59m59s)
      Rex   noted      forget at 56d4h = clock 0s + lifetime 14d + 3 renewals x 14d + 4 x clock error 1h
      Rex   withdrawn  forget at 30d2h = expiry 2d + 2 renewals x 14d + 2 x clock error 1h
      Tofu  visible    until 1d

    No withdrawn listing reappeared.

    """
  expect_report(scenario, expected)
}

test "refusals, crashes and late messages are explained" with scenarios {
  with_scenario(late_messages, () => {
    output = run_command("run in").stdout
    expect output.contains(" 1d  hub     can't renew Pepper: only its poster can\n")
    expect output.contains(" 1d5m  hub     misses Mochi's withdrawal from foster: it's down\n")
    expect output.contains("hub (down, clock 3d)\n  Mochi   offline  until 14d\n")
    expect output.contains(" 21d  mirror  ignores Pepper's listing from foster: it has expired\n")
  })
}
