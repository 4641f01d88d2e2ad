// Going back to the open table's last win.
import icons { Icon }
import ./overlays
import ./saves/opened
import ./saves/saves
import ./session

const win_is_blocked = "A piece is now in the way of your winning cushion, so no peg has moved. It's ringed in red. Move or remove it, and try My win again."

// It comes straight from the saves, so that tabs share it.
live last_win = saves.last_win(opened.current)
live can_return = @last_win is some(win) and session.play.can_return_to(win)

pub fn return_to_win() {
  overlays.close()
  win = copy @last_win else return
  var is_blocked = false
  session.make_move(it => is_blocked = it.return_to(win) is not none)
  if is_blocked { overlays.open(:notice(win_is_blocked)) }
}

pub view MyWin(...button) {
  <button class="my-win" disabled={not @can_return} on.click={return_to_win()} ...>
    <Icon name={icons.trophy}/>"My win"
  </button>
}
