// Which level or table each tab shows, after a reload and when it's new.
import random
import test_tabs { css, open_tab }
import ../helpers/player { bend_of, delete, my_tables, title }
import ../levels/catalog { levels }
import ../tables/sample_tables { low_road_code }

with test_tabs

test "a reload keeps the tab's own level or table, and a new tab starts on what was opened last" {
  set_time_limit(2m)
  first = open_tab("/")
  first.click("Level 3: The Gate")
  second = open_tab("/#{low_road_code}")
  first.press_in("Peg 1", "up")
  first.reload()
  expect title(first) == "The Gate" and bend_of(first, 1) == 1
  expect title(open_tab("/")) == "Low Road"

  first.click("Level 2: Off Center")
  second.reload()
  expect title(second) == "Low Road"

  delete(first, "Low Road")
  second.reload()
  expect second.has_text(css(".rule"), "Level") and my_tables(second).is_empty()
}

// What a tab should show: Low Road, or else the level that it was last on.
data Place { level: Int = 0, is_on_low_road: Bool = false }

fn Place.title(self) -> Text {
  if @is_on_low_road { "Low Road" } else { levels[@level].name }
}

test "whatever three tabs open and delete, a reload changes none of them" {
  set_time_limit(5m)
  var rng = random.new(each(0..4)), latest = Place {}, places = [latest; 3], has_low_road = false
  tabs = List.filled_by(3, _ => open_tab("/"))
  for _ in 0..10 {
    (mover, level) = (rng.below(3), rng.below(3))
    tab = tabs[mover]
    match rng.below(4) {
      0 | 1 => {
        tab.click("Level {level + 1}: {levels[level].name}")
        (places[mover], latest) = (Place { level }, Place { level })
      }
      2 if has_low_road => {
        delete(tab, "Low Road")
        for edit place in places { place.is_on_low_road = false }
        (latest.is_on_low_road, has_low_road) = (false, false)
      }
      else => {
        tab.visit("/#{low_road_code}")
        (places[mover].is_on_low_road, latest.is_on_low_road, has_low_road) = (true, true, true)
      }
    }

    tabs[rng.below(3)].reload()
    expect tabs.map(title) == places.map(place => place.title())
    new_tab = open_tab("/")
    expect title(new_tab) == latest.title()
    new_tab.close()
  }
}
