import test_tabs { css, open_tab }
import ./helpers/openers { open_low_road }
import ./helpers/pixels { look_at }
import ./helpers/player {
  add_piece, bend_of, enter, grab, lined_up, move_to, place_shown, refusal_shown, saved_under,
  slide, touch,
}

with test_tabs

test "a post is added, moved, refused, removed and brought back, and every change is saved" {
  set_time_limit(2m)
  tab = open_low_road()
  add_piece(tab, "Post")
  enter(tab, [("Y", 400), ("Y", 230)])
  expect refusal_shown(tab) == "That's too near the unbent cushion, or on its wrong side."
  expect place_shown(tab) == "500, 400" and lined_up(tab) == "4 of 7"
  enter(tab, [("Y", 520), ("X", 630)])
  expect refusal_shown(tab) == "A post and a pocket would overlap."
  tab.click("Undo")
  expect place_shown(tab) == "500, 400" and refusal_shown(tab) == ""

  tab.click("Remove")
  expect lined_up(tab) == "7 of 7" and lined_up(open_tab("/")) == "7 of 7"
  tab.click("Undo")
  tab.reload()
  expect lined_up(tab) == "4 of 7" and look_at(tab, 484, 400) == :white
}

test "the count follows a fan's balls, color and directions, and the bounces" {
  set_time_limit(2m)
  tab = open_low_road()
  tab.type("Piece", "Amber fan")
  for (field, typed, count, misses) in [
    ("Balls", "24", "24 of 24", "Every shot scores."),
    ("Bounces", "2", "0 of 7", "7 drop too early."),
    ("Color", "Blue", "0 of 7", "7 find the wrong pocket."),
    // The middle ball comes straight back along y = 560.
    ("Aim", "180", "1 of 7", "6 miss."),
  ] {
    tab.type(field, typed)
    tab.focus("Add")
    expect lined_up(tab) == count and tab.texts(css(".misses")) == [misses]
    tab.click("Undo")
  }

  enter(tab, [("First", -66), ("Last", -62), ("Aim", -60)])
  expect tab.value("First") == "-62" and tab.value("Last") == "-58"
}

test "each change that breaks a rule is refused with the reason, and its field goes back" {
  set_time_limit(2m)
  tab = open_low_road()
  for (piece, field, typed, kept, why) in [
    ("Amber pocket", "Radius", "41", "28", "A pocket's radius is 18 to 40."),
    ("Amber pocket", "X", "", "630", "Type a whole number."),
    ("Amber pocket", "X", "9999999999", "630", "That number is too large."),
    ("Amber pocket", "Y", "500.5", "560", "Type a whole number."),
    ("Amber fan", "X", "-5", "370", "The fan has to stay in the room."),
    ("Amber fan", "Balls", "25", "7", "A fan has 2 to 24 balls."),
  ] {
    tab.type("Piece", piece)
    tab.type(field, typed)
    tab.press("enter")
    expect refusal_shown(tab) == why and tab.value(field) == kept
  }

  tab.click("Remove")
  expect refusal_shown(tab) == "A table needs at least one fan."
  add_piece(tab, "Amber pocket")
  expect refusal_shown(tab) == "A table has at most one amber pocket." and tab.is_disabled("Undo")
  add_piece(tab, "Blue pocket")
  tab.type("Color", "Amber")
  expect refusal_shown(tab) == "A table has at most one amber pocket."
  expect tab.value("Color") == "blue"
}

test "the count follows a dragged piece, which is ringed, and stays at its last allowed spot" {
  set_time_limit(2m)
  tab = open_low_road()
  grab(tab, 630, 560)
  move_to(tab, 750, 400)
  expect lined_up(tab) == "0 of 7" and look_at(tab, 750, 400) == :hole
  expect look_at(tab, 788, 400) == :white
  move_to(tab, 750, 660)
  tab.pointer_up()
  expect refusal_shown(tab) == "That's too near the cushion, or on its wrong side."
  expect place_shown(tab) == "750, 400" and lined_up(open_tab("/")) == "0 of 7"
  tab.click("Undo")
  expect place_shown(tab) == "630, 560" and tab.is_disabled("Undo")
}

test "a piece's drag is dropped as a peg's is, and is never saved" {
  set_time_limit(2m)
  tab = open_low_road()
  saved = saved_under(tab, "tables")
  for way in 0..5 {
    touch(tab, 630, 560)
    slide(tab, 750, 400)
    expect lined_up(tab) == "0 of 7" and saved_under(tab, "tables") == saved
    match way {
      0 => tab.press("escape")
      1 => tab.resize(1200, 800)
      2 => tab.cancel_touch()
      3 => {
        tab.hide()
        tab.show()
      }
      else => tab.press_in("Play", "enter")
    }

    if way != 2 { tab.finger_up() }
    expect lined_up(tab) == "7 of 7" and tab.is_disabled("Undo")
  }
}

test "the pegs move in either mode, a piece only while arranging, and a line only in play" {
  set_time_limit(2m)
  tab = open_low_road()
  for (from_x, from_y, to_x, to_y) in [(500, 128, 500, 123), (200, 200, 600, 200)] {
    grab(tab, F64(from_x), F64(from_y))
    move_to(tab, F64(to_x), F64(to_y))
    tab.pointer_up()
  }

  tab.click("Play")
  grab(tab, 630, 560)
  move_to(tab, 750, 400)
  tab.pointer_up()
  expect bend_of(tab, 1) == 140 and lined_up(tab) == "7 of 7" and not tab.is_visible("Add")
}

test "a number that's still being typed goes to its own piece when another is pressed" {
  set_time_limit(2m)
  tab = open_low_road()
  tab.type("Piece", "Amber fan")
  tab.type("X", "300")
  if each(true, false) {
    grab(tab, 630, 560)
    tab.pointer_up()
  } else {
    touch(tab, 630, 560)
    tab.finger_up()
  }

  expect place_shown(tab) == "630, 560"
  tab.type("Piece", "Amber fan")
  expect place_shown(tab) == "300, 560"
}

test "the arrow keys move a new piece the way that they point, and Delete removes it" {
  set_time_limit(2m)
  tab = open_low_road()
  add_piece(tab, "Post")
  for key in ["shift+right", "down", "down"] { tab.press(key) }
  expect place_shown(tab) == "510, 352"
  tab.resize(390, 664)
  tab.press("right")
  expect place_shown(tab) == "510, 351"
  tab.press("delete")
  expect lined_up(tab) == "7 of 7" and not tab.texts(css("option")).has("Post")
}

test "Fine slows a piece's drag, Alt and an arrow don't move it, and Backspace removes it" {
  set_time_limit(2m)
  tab = open_tab("/")
  for target in ["Make a table", "Fine"] { tab.click(target) }
  grab(tab, 630, 480)
  move_to(tab, 710, 520)
  tab.pointer_up()
  expect place_shown(tab) == "650, 490"
  tab.press("alt+down")
  expect place_shown(tab) == "650, 490"

  tab.press("backspace")
  expect lined_up(tab) == "0 of 7" and tab.texts(css(".misses")) == ["7 miss."]
  tab.click("Undo")
  expect tab.value("Piece") == ""
  tab.type("Piece", "Amber pocket")
  expect place_shown(tab) == "650, 490"
}

test "a parallel or a converging fan that's turned keeps its place, and the count follows" {
  set_time_limit(2m)
  (level, aim, place, count) = each(
    ("Level 4: Sunbeams", 10, "140, 112", "0 of 8"),
    ("Level 6: The Bulge", 4, "820, 350", "1 of 10"),
  )
  tab = open_tab("/")
  for target in [level, "Make a table"] { tab.click(target) }
  tab.type("Piece", "Amber fan")
  enter(tab, [("Aim", aim)])
  expect tab.value("Aim") == "{aim}" and place_shown(tab) == place and lined_up(tab) == count
}
