// How many shots are lined up, and what's wrong with the others.
import ./rules/board { Board }
import ./rules/shot { Outcome }

// What to say of one ball, and of several.
table wording(outcome: Outcome) -> (Str, Str) {
  :scores       => ("scores", "score")
  :misses       => ("misses", "miss")
  :hits_post    => ("hits a post", "hit a post")
  :drops_early  => ("drops too early", "drop too early")
  :wrong_pocket => ("finds the wrong pocket", "find the wrong pocket")
}

fn describe_misses(board: Board) -> Text {
  var parts = List<Text>()
  for outcome in Outcome.all {
    count = board.shots.count(shot => shot.outcome == outcome)
    if count == 0 or outcome == :scores { continue }
    (one, several) = wording(outcome)
    parts.push(count.with_noun(one, several))
  }

  if parts.is_empty() { "Every shot scores." } else { "{parts.join(", ")}." }
}

pub view Tally(board: Board) {
  <div class="tally">
    <div class="balls" aria-hidden="true">
      for i, shot in board.shots key i {
        <span class="ball {shot.color.name}" class.scores={shot.scores()}></span>
      }
    </div>
    <p role="status"><strong>"{board.score()} of {board.shots.size}"</strong>" lined up"</p>
    <p class="misses muted">{describe_misses(board)}</p>
  </div>
}
