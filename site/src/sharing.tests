import test_tabs { open_blank_tab, open_tab }
import ./helpers/openers { open_low_road }
import ./helpers/pixels { look_at }
import ./helpers/player {
  add_piece, bend_of, delete, enter, lined_up, my_tables, notice_shown, open_table, path_of,
  press_share, raise_first_peg, saved_under, title,
}
import ./rules/samples { placed }
import ./tables/sample_tables { forged, low_road_at, low_road_code }

with test_tabs

test "Share copies and shows a link, which later changes don't alter" {
  set_time_limit(2m)
  tab = open_low_road()
  address = press_share(tab)
  expect tab.copied() == address and address.starts_with("http") and address.size <= 2000
  add_piece(tab, "Post")
  enter(tab, [("Y", 400)])
  expect press_share(tab).starts_with("This table isn't won as it stands.")

  friend = open_tab(path_of(address), browser: "friend")
  expect title(friend) == "Low Road" and look_at(friend, 484, 400) == :cloth
  expect look_at(friend, 630, 575) == :hole
}

test "a table that's won unbent isn't shared" {
  set_time_limit(2m)
  tab = open_low_road()
  tab.type("Piece", "Amber fan")
  enter(tab, [("First", -66), ("Last", -62)])
  expect lined_up(tab) == "7 of 7" and press_share(tab).starts_with("This table is won unbent too")
  expect tab.copied() is none
}

test "a link opens unbent, plays like a level, and is resumed if it's opened again" {
  set_time_limit(2m)
  tab = open_tab("/#{low_road_code}")
  expect title(tab) == "Low Road" and bend_of(tab, 1) == 0 and lined_up(tab) == "1 of 7"
  expect not tab.is_visible("Arrange") and not tab.is_visible("Share")
  raise_first_peg(tab, 129)
  expect lined_up(tab) == "6 of 7"
  tab.click("Reset")
  raise_first_peg(tab, 140)
  expect tab.is_visible("Replay") and not tab.is_visible("Next level")

  tab.click("Level 2: Off Center")
  tab.visit("/#{low_road_code}")
  expect title(tab) == "Low Road" and bend_of(tab, 1) == 140
  expect my_tables(tab) == ["Low Road", "Shared, solved with no hint"]
}

test "a link opens with a query before its #, which isn't passed on to a new link" {
  set_time_limit(2m)
  tab = open_tab("/?from=mail#{low_road_code}")
  expect title(tab) == "Low Road"
  tab.click("Make a table")
  raise_first_peg(tab, 135)
  address = press_share(tab)
  expect address.starts_with("http") and not address.contains("?")
}

test "a shared table's hint chalks its maker's cushion, and costs the star" {
  set_time_limit(2m)
  tab = open_tab("/#{low_road_code}")
  tab.click("Hint")
  expect look_at(tab, 516, 128) == :white and look_at(tab, 484, 128) == :white
  tab.reload()
  raise_first_peg(tab, 135)
  expect my_tables(tab) == ["Low Road", "Shared, solved with a hint"]
}

test "a shared table can't be renamed, is copied as it stands, and stays deleted" {
  set_time_limit(2m)
  tab = open_tab("/#{low_road_code}")
  raise_first_peg(tab, 50)
  tab.click("My tables")
  expect not tab.is_visible("Rename Low Road")
  tab.click("Copy Low Road")
  add_piece(tab, "Post")
  expect bend_of(tab, 1) == 50 and look_at(tab, 484, 350) == :white

  open_table(tab, "Low Road")
  expect look_at(tab, 484, 350) != :white
  delete(tab, "Low Road")
  tab.reload()
  expect my_tables(tab) == ["My table 1", "Made from First Bend"]
}

test "a bad link is refused, nothing saved changes, and the page can still be played" {
  set_time_limit(2m)
  var crowded = low_road_at(135)
  crowded.arrangement.pieces.push(placed(:post, 370, 560, 20))
  cut_short = low_road_code.first_bytes(low_road_code.size - 10)
  codes: List<Text> = [cut_short, forged(low_road_at(152)), forged(crowded), "%ff%"]

  tab = open_tab("/#{low_road_code}")
  for i, code in codes {
    before = saved_under(tab, "")
    opener = if i % 2 == 0 { tab } else { open_blank_tab() }
    opener.visit("/#{code}")
    expect notice_shown(opener) == bad_link and saved_under(tab, "") == before
    opener.click("Back to the table")
    opener.press_in("Peg 1", "up")
    expect bend_of(opener, 1) == i + 1
  }
}
