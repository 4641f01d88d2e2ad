// Moves the rolling balls on at each frame, and plays their sounds.
import ./session
import ./sound

task roll_balls {
  run while session.play.is_rolling()

  var last_frame = await Window.next_frame()
  loop {
    now = await Window.next_frame()

    // A hidden tab gets no frames, and shouldn't miss the show.
    seconds = min(now - last_frame, 250.0) / 1000.0
    if session.play.phase is :rolling(so_far) {
      sound.play_roll(session.play.board, so_far, so_far + seconds)
    }

    session.pass_time(seconds)
    last_frame = now
  }
}
