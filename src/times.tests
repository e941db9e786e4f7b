test "a span reads back as it was written" (span: Span) { expect parse_span(format(span)) == span }

test "spans are written in the largest units" {
  expect parse_span("90m") == 5400
  expect format(5400) == "1h30m"
  expect format(-day - 1) == "-1d1s"
}

test "a span needs digits and units, in order and in range" {
  text =
    each("", "5", "d", "-1d", "1.5d", "1h1d", "1d1d", "1w", "100000d1s", "99999999999999999999d")
  expect parse_span(text) is none
}
