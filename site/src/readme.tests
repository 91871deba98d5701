// README.md's example has to go as it says, wherever Tin's spot is.
import test_tabs { css, open_tab, wait }
import ./beat { Setting, all_settings }
import ./cricket { hiding_at, hiding_places }
import ./player { Earplugs, click_square, glow, is_heard, saved_spot, text_of, tile, try_nudge }
import ./speaker { Speaker }
import ./trial { outcome_of }

test "the example's first two nudges have the results that it gives, for every spot" {
  tin = hiding_at(:tin, each(0..hiding_places))
  expect outcome_of(tin, Setting { timing: 6, strength: 1 }) is :shifted(-6..=6)

  // An arrow turns clockwise with its shift, from straight up.
  hard = outcome_of(tin, Setting { timing: 6, strength: 12 })
  match (tin.quiet_spot().timing - 6).floor_mod(20) {
    0 => expect hard == :shifted(50)
    1..=9 => expect hard is :shifted(1..=49)
    10 => expect hard == :shifted(0)
    else => expect hard is :shifted(-49..=-1)
  }
}

test "a first visit goes as the example says" with test_tabs, Speaker = Earplugs {} {
  set_time_limit(120s)
  tab = open_tab("/")
  tab.set_frame_rate(10)
  expect not is_heard() and text_of(tab, "[aria-selected=true]") == "Tin Chirping"
  click_square(tab, 6, 1)
  expect is_heard()
  wait(6s)
  expect tab.count(tile(6, 1)) == 1 and text_of(tab, "#count") == "1 nudge"
  click_square(tab, 6, 12)
  tab.click("Skip to the result")
  expect tab.count(tile(6, 12)) == 1 and text_of(tab, "#count") == "2 nudges"
  tab.click("Light the lantern")
  while text_of(tab, "#verdict") != "Quiet, at last." {
    glowing = all_settings().filter(it => tab.count(glow(it.timing, it.strength)) == 1)
    click_square(tab, glowing[0].timing, glowing[0].strength)
    wait(7s)
    expect tab.count(css(".glow")) < glowing.size
  }

  expect tab.count(css(".tile")) == 240 and text_of(tab, "[aria-selected=true]") == "Tin Hushed"
  tab.click("Wind it up")
  spot = saved_spot(tab, :tin)
  try_nudge(tab, spot.timing, spot.strength)
  expect text_of(tab, "[aria-selected=true]") == "Tin Best: 1 nudge"
}
