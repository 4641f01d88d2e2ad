// Reads the chalk back from the canvas, on tables whose bounces share no ellipse.
import test_tabs { open_blank_tab }
import ./helpers/openers { open_design }
import ./helpers/pixels { look_at }
import ./helpers/player { lined_up }
import ./levels/one_bounce { first_bend, whispering_gallery }
import ./rules/samples { placed }
import ./tables/sample_tables { made_from }

with test_tabs

test "the chalked ellipse goes through one of two bounces, and not between them" {
  set_time_limit(2m)
  (design, one, other) = each(
    (
      made_from(
        first_bend,
        1,
        [
          placed(:fan(:amber, :spreading(-70, 45)), 370, 480, 2),
          placed(:pocket(:amber), 630, 480, 28),
        ],
        [152],
      ),
      (494.5, 138.0),
      (500.0, 610.0),
    ),
    (
      made_from(
        whispering_gallery,
        1,
        [
          placed(:fan(:amber, :spreading(-137, -34)), 358, 487, 2),
          placed(:pocket(:amber), 732, 445, 28),
        ],
        [19, 10, 18, 6, 58],
      ),
      (201.0, 340.6),
      (711.6, 248.5),
    ),
  )
  tab = open_design(open_blank_tab(), design)
  expect lined_up(tab) == "2 of 2"
  expect [one, other].count(((x, y)) => look_at(tab, x, y) == :white) == 1
}
