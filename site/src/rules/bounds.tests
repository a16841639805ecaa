test "tightness goes by how many values are left, as the legend says" {
  grades = [50, 51, 52, 53, 59, 60].map(high => Bounds { low: 50, high }.tightness())
  expect grades == [:exposed, :tight, :tight, :narrow, :narrow, :wide]
  expect Bounds { low: 0, high: 0 }.tightness() == :exposed
  expect Bounds { low: 0, high: none }.tightness() == :open
}

expect Bounds { low: 4, high: 4 }.text() == "4"
expect Bounds { low: 0, high: 1200 }.text() == "0–1,200"
expect Bounds { low: 3, high: none }.text() == "3+"
