// The canvas on which the table is drawn.
import browser
import ./levels/catalog { levels }
import ./paint/scene { paint_scene }
import ./rules/board { Board }
import ./viewport { Viewport }

var viewport = Viewport {}

fn watch_size(canvas: HTMLCanvasElement) {
  ResizeObserver(_ => {
    box = canvas.get_bounding_client_rect()
    @viewport = Viewport { width: box.width, height: box.height }
  }).observe(canvas)
}

pub view Stage() {
  task paint {
    restart on @viewport

    await next_draw()
    canvas = document.element("canvas#table")
    paint_scene(canvas, @viewport, Board(levels[0]))
  }

  <div class="stage">
    <canvas
      id="table"
      role="img"
      aria-label="The billiard table"
      on.mount={watch_size(element)}
    ></canvas>
  </div>
}
