import test_tabs
import ./helpers/on_page { open_cafe }

with test_tabs

test "a visitor who clicks at random breaks nothing" {
  set_time_limit(120s)
  open_cafe().run_random_steps(40)
}
