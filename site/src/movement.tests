test "the table of angles agrees with real trigonometry" {
  angle = each(0..timings)
  radians = tau * F64(angle) / F64(timings)
  expect F64(cosine(angle)).is_near(1000.0 * radians.cos(), 0.5)
  expect F64(sine(angle)).is_near(1000.0 * radians.sin(), 0.5)
}

test "left alone, a movement chirps on every click and at no other time" (twist: Twist) {
  var movement = settled_at(0)
  for tick in 1..=300 {
    has_chirped = movement.advance(twist)
    expect has_chirped == (tick % 100 == 0)
    expect movement == settled_at(tick)
  }
}

test "a nudge moves the dot the lever's way, by its strength" (cricket: Cricket, setting: Setting) {
  (from_x, from_y) = settled_at(setting.percent()).position()
  (to_x, to_y) = after_nudge(cricket, setting).position()
  distance = F64(setting.strength) / F64(cricket.swing)
  direction = tau * F64(cricket.lever) / 20.0
  expect (to_x - from_x).is_near(distance * direction.sin(), 0.005)
  expect (to_y - from_y).is_near(distance * direction.cos(), 0.005)
}

test "the spring restores a small swing and a wild one" (twist: Twist) {
  var movement = Movement { energy: each(stall_energy, 25 * settled_energy), phase: 0 }
  for _ in 0..600 { _ = movement.advance(twist) }
  expect movement.size().is_near(1.0, 0.002)
}

test "a stalled movement runs down without a chirp" (twist: Twist) {
  var movement = Movement { energy: stall_energy - 1, phase: full_turn - 1 }
  for _ in 0..100 {
    has_chirped = movement.advance(twist)
    expect not has_chirped
  }

  expect movement.energy == 0
}
