// The pegs as sliders, for the keyboard and for screen readers. The canvas shows which has the
// focus.
import ./moves
import ./rules/geometry { Point, point }
import ./saves/opened
import ./session
import ./viewport { Viewport }

pub var focused_peg: Int? = none

pub fn focus_peg(peg: Int) { Window.focus("peg-{peg}") }

pub table arrow(key: Str) -> Point? {
  "ArrowLeft"  => point(-1, 0)
  "ArrowRight" => point(1, 0)
  "ArrowUp"    => point(0, -1)
  "ArrowDown"  => point(0, 1)
  else         => none
}

// A peg goes the way that the arrow points. For an arrow across its track, Up and Right mean
// outward, as on any slider.
fn nudge(peg: Int, event: KeyEvent, screen: Viewport) {
  on_screen = arrow(event.key) else return
  if event.alt or event.meta { return }
  event.prevent_default()

  along = screen.direction_in_room(on_screen).dot(session.play.board.level.knots[peg].outward)
  is_outward = if along.abs() > 0.1 { along > 0.0 } else { on_screen.x > on_screen.y }
  step = if event.shift { 10 } else { 1 }

  // A key that's held down stops at a win, and doesn't run on past it.
  if event.repeat and session.play.is_won() { return }
  moves.nudge(peg, if is_outward { step } else { -step })
}

pub view PegKeys(screen: Viewport) {
  <div class="sr-only" role="group" aria-label="Pegs">
    for i, peg in session.play.board.level.pegs() key peg {
      knot = session.play.board.level.knots[peg]
      <div
        id="peg-{peg}"
        role="slider"
        tabindex="0"
        aria-label="Peg {i + 1}"
        aria-valuemin={knot.low}
        aria-valuemax={knot.high}
        aria-valuenow={session.play.board.bends[peg]}
        on.focus={@focused_peg = peg}
        on.blur={@focused_peg = none}
        on.keydown={nudge(peg, event, screen)}
      ></div>
    }
  </div>
}

// A slider that's removed with its level gets no blur.
task forget_focus {
  restart on opened.current

  @focused_peg = none
}
