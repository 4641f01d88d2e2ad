// The canvas on which the table is drawn, and the pointer that bends it.
import browser
import ./moves
import ./paint/scene { paint_scene }
import ./peg_keys { PegKeys }
import ./piece_keys
import ./rules/carry { Carry }
import ./rules/geometry { Point }
import ./rules/grip { Grip }
import ./saves/opened
import ./session
import ./viewport { Viewport }

var viewport = Viewport {}

fn watch_size(canvas: HTMLCanvasElement) {
  ResizeObserver(_ => {
    box = canvas.get_bounding_client_rect()
    @viewport = Viewport { width: box.width, height: box.height }
  }).observe(canvas)
}

fn spot(event: PointerEvent) -> Point { @viewport.to_room(event.x, event.y) }

// How near a peg a press has to be. A finger is less exact than a mouse.
fn reach(event: PointerEvent) -> F64 {
  (if event.touch { 32.0 } else { 26.0 }) / min(@viewport.scale(), 1.0)
}

fn can_take_hold(event: PointerEvent) -> Bool {
  if Grip.at(session.play.board, spot(event), reach(event)) is not none { return true }
  session.is_arranging
    and session.play.arrangement is some(pieces)
    and Carry.start(pieces, event.id, spot(event), reach(event)) is not none
}

// A finger, unlike a mouse, doesn't take the focus from a field before its press selects a piece.
fn finish_typing() {
  table: HTMLCanvasElement = document.element("canvas#table")
  if session.is_arranging { table.focus() }
}

// A peg or a piece that has been dragged takes the focus, so that the arrow keys can finish the
// job.
fn lift(event: PointerEvent) {
  if session.play.held_pegs() is [peg] { peg_keys.focus_peg(peg) }
  if session.play.phase is :carrying(_) { piece_keys.focus_table() }
  moves.lift(event.id)
}

pub view Stage() {
  var can_grip = false

  task paint {
    restart on @viewport,
      session.play,
      session.shows_hint,
      session.is_arranging,
      peg_keys.focused_peg

    await next_draw()
    paint_scene(
      document.element("canvas#table"),
      @viewport,
      session.play,
      session.shows_hint,
      session.is_arranging,
      peg_keys.focused_peg,
    )
  }

  <div class="stage">
    <canvas
      id="table"
      role={if session.is_arranging { "application" } else { "img" }}
      tabindex={if session.is_arranging { 0 } else { none }}
      aria-label="The billiard table"
      class.can-grip={@can_grip}
      class.holding={not session.play.held_pegs().is_empty() or session.play.phase is :carrying(_)}
      on.mount={watch_size(element)}
      on.keydown={piece_keys.press(event, @viewport)}
      on.pointerenter={if event.touch { finish_typing() }}
      on.pointerdown={if event.button == 0 { moves.press(event.id, spot(event), reach(event)) }}
      on.pointermove={
        moves.drag(event.id, spot(event), event.shift or session.drags_finely)
        @can_grip = can_take_hold(event)
      }
      on.pointerup={lift(event)}
      on.pointercancel={if session.play.is_held_by(event.id) { moves.cancel() }}
    ></canvas>
    <PegKeys key={opened.current} screen={@viewport}/>
  </div>
}
