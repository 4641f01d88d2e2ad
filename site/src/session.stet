// What the page knows, and the only ways to change it.
import ./levels/catalog { levels }
import ./rules/board { Board }
import ./rules/game { Game }
import ./rules/geometry { Point }

pub var level_index = 0
pub var play = Game(Board(levels[0]))

pub fn open_level(index: Int) {
  if index == @level_index { return }
  @level_index = index
  @play = Game(Board(levels[index]))
}

pub fn press(pointer: Int, at: Point, reach: F64) { @play.press(pointer, at, reach) }

pub fn drag(pointer: Int, to: Point, is_fine: Bool) {
  if @play.is_bending() { @play.drag(pointer, to, is_fine: is_fine) }
}

pub fn lift(pointer: Int) { @play.lift(pointer) }
pub fn cancel() { @play.cancel() }
pub fn undo() { @play.undo() }
pub fn redo() { @play.redo() }
pub fn reset() { @play.reset() }
pub fn shoot() { @play.shoot() }

task roll_balls {
  run while @play.is_rolling()

  var last_frame = await Window.next_frame()
  loop {
    now = await Window.next_frame()

    // A hidden tab gets no frames, and shouldn't miss the show.
    @play.pass_time(min(now - last_frame, 250.0) / 1000.0)
    last_frame = now
  }
}
