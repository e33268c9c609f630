import test_tabs { css }
import ../testing/drills { run_drill, toggle_row, trials }
import ../testing/visits { open_page }

with test_tabs

test "opening a row lists its trials by time, with the figures that the panel would end with" {
  set_time_limit(480s)
  tab = open_page()
  run_drill(tab)
  expect trials(tab).is_empty()
  toggle_row(tab, 1, "every 6 deliveries")
  listed = trials(tab)
  expect listed.size == 30 and tab.is_focused(css("#trials"))
  expect listed[0]
    == "25 kg from Barley Farm to Elm Mill at 02:36 9 306.7 kg 280.4 kg 26.3 kg 0.0 kg"
  expect listed[6]
    == "25 kg from Barley Farm to Elm Mill at 02:42 9 405.0 kg 301.9 kg 102.1 kg 1.0 kg"
  times = listed.map(line => Text(line.split(' ').list()[9]))
  expect times == times.sorted()

  toggle_row(tab, 1, "never")
  expect tab.texts(css("#trials")) == ["30 trials of drill 1, never"]
  expect trials(tab).size == 30 and trials(tab).any(line => line.contains(" 547.5 kg "))
  toggle_row(tab, 1, "never")
  expect trials(tab).is_empty()
}
