fn panel(height: F64) -> Picture {
  Picture { title: "", size: point(100.0, height), body: "<circle r=\"1\"/>" }
}

test "each row is as high as its tallest panel" {
  sheet = of("all", [panel(80.0), panel(120.0), panel(90.0)])
  expect sheet.size == point(200.0, 210.0)
  for place in ["0 0", "100 0", "0 120"] { expect sheet.file().contains("translate({place})") }

  expect sheet.file().count("<circle") == 3
}

test "one tall panel makes one column" {
  expect of("all", [panel(900.0)]).size == point(100.0, 900.0)
}
