// In step is blue, behind is violet and ahead is green.
expect color(0) == colors.rgb(0, 174, 225)
expect color(25) == colors.rgb(183, 117, 211)
expect color(-25) == colors.rgb(156, 221, 119)

// The wheel has no seam where the latest shift meets the earliest.
expect hue(50) == 45 and hue(-49) == 49

expect bearing(25) == 90.0 and bearing(-25) == -90.0

test "rounding to the screen's colors leaves all hundred shifts distinct" {
  expect Set.of(List.filled_by(100, i => color(i - 49).rgba)).size == 100
}
