expect color(0) == "oklch(0.69 0.15 225)"
expect color(25) == "oklch(0.67 0.15 315)"
expect color(-25) == "oklch(0.83 0.15 135)"

// The wheel has no seam where the latest shift meets the earliest.
expect hue(50) == 45 and hue(-49) == 49

expect bearing(25) == 90.0 and bearing(-25) == -90.0
