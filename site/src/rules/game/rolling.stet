// Releasing the balls, and timing their roll.
part of game

pub fn Game.shoot(edit self) {
  claim identical(@board, old @board)
  claim old @is_dragging() or @phase == :rolling(0.0)

  if not @is_dragging() { @phase = :rolling(0.0) }
}

fn Game.release_if_solved(edit self) {
  @phase = if @board.is_solved() { :rolling(0.0) } else { :resting }
}

pub fn Game.pass_time(edit self, seconds: F64) {
  claim identical(@board, old @board)
  claim if old @phase is :rolling(so_far) and so_far + seconds < roll.duration(@board) {
    @phase == :rolling(so_far + seconds)
  }

  :rolling(before) = @phase else return
  now = before + seconds
  @phase = if now < roll.duration(@board) { :rolling(now) } else { :resting }
}
