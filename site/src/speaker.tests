import test_tabs
import ./setup { open_game }

with test_tabs

test "random use, with the real speaker, breaks nothing" {
  set_time_limit(120s)
  tab = open_game()
  tab.set_frame_rate(4)
  tab.run_random_steps(60)
}
