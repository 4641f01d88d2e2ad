// The buttons under the tally.
import icons { Icon }
import ./moves
import ./my_win { MyWin }
import ./session
import ./sharing

pub view Actions() {
  <div class="actions">
    <button disabled={session.play.is_dragging()} on.click={moves.shoot()}>
      <Icon name={icons.play}/>
      if session.play.is_won() { "Replay" } else { "Shoot" }
    </button>
    if session.is_own {
      <button class="primary" on.click={session.toggle_arranging()}>
        if session.is_arranging { "Play" } else { "Arrange" }
      </button>
    }
    if session.can_advance {
      <button class="primary" on.click={session.advance()}>
        "Next level"<Icon name={icons.arrow_right}/>
      </button>
    }
  </div>
}

pub view Tools() {
  <div class="tools">
    <button class="ghost" disabled={not session.play.can_undo()} on.click={moves.undo()}>
      <Icon name={icons.undo_2}/>"Undo"
    </button>
    <button class="ghost" disabled={not session.play.can_redo()} on.click={moves.redo()}>
      <Icon name={icons.redo_2}/>"Redo"
    </button>
    <button class="ghost" disabled={not session.play.can_reset()} on.click={moves.reset()}>
      <Icon name={icons.rotate_ccw}/>"Reset"
    </button>
    <MyWin class="ghost"/>
    <button
      class="ghost"
      aria-pressed={session.drags_finely}
      data-tip="Drag in small steps"
      data-tip-keys="Shift"
      on.click={session.toggle_fine()}
    >
      <Icon name={icons.crosshair}/>"Fine"
    </button>
    if session.is_own {
      <button class="ghost" aria-haspopup="dialog" on.click={sharing.share()}>
        <Icon name={icons.share_2}/>"Share"
      </button>
    } else {
      <button
        class="ghost"
        aria-pressed={session.shows_hint}
        disabled={session.play.is_won()}
        on.click={session.toggle_hint()}
      >
        <Icon name={icons.lightbulb}/>"Hint"
      </button>
    }
  </div>
}
