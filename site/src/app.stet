import icons { Icon }
import widgets/dialog
import widgets/tooltips
import ./commands
import ./controls { Actions, Tools }
import ./help { Help }
import ./level_list { LevelList, Standing }
import ./rules/level { Level }
import ./session
import ./sound
import ./stage { Stage }
import ./tally { Tally }

// A button that's let go in another window may never be reported. And a resize moves the table
// under the pointer, which would count as a pull.
task drop_interrupted_drag {
  loop {
    await Window.wait_for(["blur", "resize"])
    session.cancel()
  }
}

view Page() {
  <main
    class="game dark"
    class.first-level={session.level_index == 0}
    on.keydown={if event.key == "Escape" { session.cancel() } else { commands.press(event) }}
  >
    <header>
      <Masthead/>
      <LevelList/>
    </header>
    <Briefing level={session.play.board.level} is_won={session.play.is_won()}/>
    <button
      class="ghost more-button"
      aria-haspopup="dialog"
      on.click={commands.open_overlay(:more)}
    >
      <Icon name={icons.menu}/>"More"
    </button>
    <Stage/>
    <section class="console" aria-label="Controls">
      <Tally board={session.play.board}/>
      <Actions/>
      <Tools/>
    </section>
    if commands.overlay == :help { <Help on.close={commands.close_overlay()}/> }
    if commands.overlay == :more { <More on.close={commands.close_overlay()}/> }
    <tooltips.Tooltips/>
  </main>
}

view Masthead() {
  sound_label = if sound.is_muted { "Turn the sound on" } else { "Turn the sound off" }

  <div class="masthead">
    <h1>"Draw the Cushion"</h1>
    <button
      class="ghost icon"
      aria-label={sound_label}
      data-tip={sound_label}
      on.click={sound.toggle()}
    >
      <Icon name={if sound.is_muted { icons.volume_x } else { icons.volume_2 }}/>
    </button>
    <button
      class="ghost icon"
      aria-label="How to play"
      data-tip="How to play"
      on.click={commands.open_overlay(:help)}
    >
      <Icon name={icons.circle_question_mark}/>
    </button>
  </div>
}

view Briefing(level: Level, is_won: Bool) {
  <section class="briefing">
    <p class="rule">
      "Level {session.level_index + 1} · exactly {Int(level.bounces).with_noun("bounce", "bounces")}"
    </p>
    <h2>{level.name}</h2>
    <div class="story" aria-live="polite"><Story level={level} is_won={is_won}/></div>
  </section>
}

view Story(level: Level, is_won: Bool) {
  if is_won {
    <p class="discovery"><strong>"All in! "</strong><span>{level.discovery}</span></p>
    if not session.can_advance { <Standing/> }
  } else {
    <p><span>{level.brief}</span></p>
  }
}

// What a phone has no room for beside the table.
view More(on.close) {
  level = session.play.board.level

  <dialog.Dialog class="more" aria-label="Levels and words" on.close={on.close()}>
    <Masthead/>
    <LevelList on.choose={on.close()}/>
    <h2>{level.name}</h2>
    <Story level={level} is_won={session.play.is_won()}/>
    <footer><button class="primary" on.click={on.close()}>"Back to the table"</button></footer>
  </dialog.Dialog>
}
