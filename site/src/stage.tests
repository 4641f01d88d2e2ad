import test_tabs { open_tab }
import ./player { look_at }

with test_tabs

test "the first table is drawn with its cushion, its pocket and its shots" {
  tab = open_tab("/")
  expect [200.0, 264.0, 277.0, 330.0].map(y => look_at(tab, 800, y))
    == [:floor, :wood, :rubber, :cloth]
  expect look_at(tab, 630, 490) == :hole

  // The middle shot leaves (370, 480) at 20 degrees from north, and the cushion is 190 away.
  expect look_at(tab, 439.2, 290) == :amber
}
