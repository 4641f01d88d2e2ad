import ./rules/geometry { disc }
import ./rules/level { Level }
import ./rules/samples { square }
import ./rules/shot { Pocket }

// The square's three balls go up from y = 200 at x = 100, 200 and 300, and come straight back down.
test "each kind of miss is counted and named" {
  expect describe_misses(Board(square())) == "2 miss."
  expect describe_misses(Board(square(posts: [disc(100, 100, 10)]))) == "1 misses, 1 hits a post."
  expect describe_misses(Board(Level { ..square(), bounces: 2 })) == "2 miss, 1 drops too early."

  pockets = [100.0, 300.0].map(x => Pocket { color: :blue, disc: disc(x, 300, 20) })
  expect describe_misses(Board(Level { ..square(), pockets }))
    == "1 misses, 2 find the wrong pocket."
}
