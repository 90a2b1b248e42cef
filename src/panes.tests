test "a row that's cut short always shows it" {
  runs = [Run { text: "x : " }, Run { text: "Int" }, Run { text: " -> Int" }]
  (columns, expected) = each((14, "x : Int -> Int"), (13, "x : Int -> I…"), (7, "x : In…"), (0, ""))
  expect clipped(runs, columns).map(run => run.text).join("") == expected
}
