const source: Str = embed "seals.stet"

// No claim can name the keyword, and those in src/main.stet only follow `opened`.
test "a seal is opened in just one place" {
  code = source.lines().map(line => line.cut_text("//").0)
  expect code.filter(line => line.contains("reveal"))
    == ["fn opened(value: Concealed<Quantity>) -> read Quantity \{ reveal value }"]
  expect not code.any(line => line.starts_with("part "))
}

test "a sealed value shows its dimension, and holds what was typed" {
  value = Sealed.parse(" 3e8 g ")
  expect value.dimension == dimensions.mass and value.open().typed == "3e8 g"
}
