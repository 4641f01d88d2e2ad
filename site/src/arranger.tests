import test_tabs { BrowserTab, css, open_blank_tab, open_tab, role }
import ./player { bend_of, enter, lined_up, look_at, open_design, place_shown, refusal_shown }
import ./tables/design { low_road_at }

with test_tabs

fn open_low_road() -> BrowserTab { open_design(open_blank_tab(), low_road_at(135)) }

pub fn add_piece(tab: BrowserTab, name: Str) {
  tab.click("Add")
  tab.click(role(:menuitem, name))
}

test "a post is added, moved, refused, removed and brought back, and every change is saved" {
  set_time_limit(2m)
  tab = open_low_road()
  add_piece(tab, "Post")
  enter(tab, [("Y", 400), ("Y", 230)])
  expect refusal_shown(tab) == "That's too near the unbent cushion, or on its wrong side."
  expect place_shown(tab) == "500, 400" and lined_up(tab) == "4 of 7"
  enter(tab, [("Y", 520), ("X", 630)])
  expect refusal_shown(tab) == "A post and a pocket would overlap."
  tab.click("Undo")
  expect place_shown(tab) == "500, 400" and refusal_shown(tab) == ""

  tab.click("Remove")
  expect lined_up(tab) == "7 of 7" and lined_up(open_tab("/")) == "7 of 7"
  tab.click("Undo")
  tab.reload()
  expect lined_up(tab) == "4 of 7" and look_at(tab, 484, 400) == :white
}

test "the count follows a fan's balls, color and directions, and the bounces" {
  set_time_limit(2m)
  tab = open_low_road()
  tab.type("Piece", "Amber fan")
  for (field, typed, count, misses) in [
    ("Balls", "24", "24 of 24", "Every shot scores."),
    ("Bounces", "2", "0 of 7", "7 drop too early."),
    ("Color", "Blue", "0 of 7", "7 find the wrong pocket."),
    // The middle ball comes straight back along y = 560.
    ("Aim", "180", "1 of 7", "6 miss."),
  ] {
    tab.type(field, typed)
    tab.focus("Add")
    expect lined_up(tab) == count and tab.texts(css(".misses")) == [misses]
    tab.click("Undo")
  }

  enter(tab, [("First", -66), ("Last", -62), ("Aim", -60)])
  expect tab.value("First") == "-62" and tab.value("Last") == "-58"
}

test "each change that breaks a rule is refused with the reason, and its field goes back" {
  set_time_limit(2m)
  tab = open_low_road()
  for (piece, field, typed, kept, why) in [
    ("Amber pocket", "Radius", "41", "28", "A pocket's radius is 18 to 40."),
    ("Amber pocket", "X", "", "630", "Type a whole number."),
    ("Amber pocket", "X", "9999999999", "630", "That number is too large."),
    ("Amber pocket", "Y", "500.5", "560", "Type a whole number."),
    ("Amber fan", "X", "-5", "370", "The fan has to stay in the room."),
    ("Amber fan", "Balls", "25", "7", "A fan has 2 to 24 balls."),
  ] {
    tab.type("Piece", piece)
    tab.type(field, typed)
    tab.press("enter")
    expect refusal_shown(tab) == why and tab.value(field) == kept
  }

  tab.click("Remove")
  expect refusal_shown(tab) == "A table needs at least one fan."
  add_piece(tab, "Amber pocket")
  expect refusal_shown(tab) == "A table has at most one amber pocket." and tab.is_disabled("Undo")
  add_piece(tab, "Blue pocket")
  tab.type("Color", "Amber")
  expect refusal_shown(tab) == "A table has at most one amber pocket."
  expect tab.value("Color") == "blue"
}

test "two tabs arrange one table, and neither undoes the other's work" {
  set_time_limit(2m)
  first = open_low_road()
  second = open_tab("/")
  second.click("Arrange")
  add_piece(first, "Post")
  add_piece(second, "Post")
  first.click("Reset")
  for tab in [first, second] {
    expect tab.texts(css("option")).has("Post 2") and bend_of(tab, 1) == 0
  }

  first.click("Undo")
  expect bend_of(second, 1) == 135 and first.is_disabled("Undo") and second.is_disabled("Undo")
}
