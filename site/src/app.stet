import icons { Icon }
import widgets/dialog
import widgets/tooltips
import ./arranger { Arranger }
import ./commands
import ./controls { Actions, Tools }
import ./help { Help }
import ./level_list { LevelList, Standing }
import ./levels/catalog { levels }
import ./moves
import ./my_tables { MyTables, TableButtons }
import ./my_win { MyWin }
import ./overlays { BackToTable }
import ./roll_clock  // Nothing calls it, and its task starts with the page.
import ./rules/level { Level }
import ./saves/opened
import ./session
import ./sharing { LinkDialog }
import ./sound
import ./stage { Stage }
import ./tally { Tally }

// A button that's let go in another window may never be reported. And a resize moves the table
// under the pointer, which would count as a pull.
task drop_interrupted_drag {
  loop {
    await Window.wait_for(["blur", "resize"])
    moves.cancel()
  }
}

view Page() {
  <main
    class="game dark"
    class.arranging={session.is_arranging}
    class.first-level={opened.current == :level(0)}
    on.keydown={if event.key == "Escape" { moves.cancel() } else { commands.press(event) }}
  >
    <header>
      <Masthead/>
      <LevelList/>
      <TableButtons/>
    </header>
    <Briefing level={session.play.board.level} is_won={session.play.is_won()}/>
    <button class="ghost more-button" aria-haspopup="dialog" on.click={overlays.open(:more)}>
      <Icon name={icons.menu}/>"More"
    </button>
    if session.is_arranging and session.play.arrangement is some(arrangement) {
      <Arranger arrangement={arrangement} selected={session.play.selected_piece}/>
    }
    <Stage/>
    <section class="console" aria-label="Controls">
      <Tally board={session.play.board}/>
      <Actions/>
      <Tools/>
    </section>
    if overlays.shown is some(shown) { <Overlay shown={shown}/> }
    <dialog.ConfirmDialog/>
    <tooltips.Tooltips/>
  </main>
}

view Overlay(shown: overlays.Overlay) {
  match shown {
    :help => <Help/>
    :more => <More/>
    :tables => <MyTables/>
    :link(address) => <LinkDialog address={address}/>
    :notice(words) => <Notice words={words}/>
  }
}

view Notice(words: Str) {
  <dialog.Dialog class="notice" aria-labelledby="notice" on.close={overlays.close()}>
    <p id="notice">{words}</p>
    <footer><BackToTable/></footer>
  </dialog.Dialog>
}

view Masthead() {
  sound_label = if sound.is_muted { "Turn the sound on" } else { "Turn the sound off" }

  <div class="masthead">
    <h1>"Draw the Cushion"</h1>
    <button
      class="ghost icon"
      aria-label={sound_label}
      data-tip={sound_label}
      on.click={sound.toggle()}
    >
      <Icon name={if sound.is_muted { icons.volume_x } else { icons.volume_2 }}/>
    </button>
    <button
      class="ghost icon"
      aria-label="How to play"
      data-tip="How to play"
      on.click={overlays.open(:help)}
    >
      <Icon name={icons.circle_question_mark}/>
    </button>
  </div>
}

view Briefing(level: Level, is_won: Bool) {
  source = match opened.current {
    :level(index) => "Level {index + 1}"
    :table(_) => if session.is_own { "Mine" } else { "Shared" }
  }

  <section class="briefing">
    <p class="rule">"{source} · exactly {Int(level.bounces).with_noun("bounce", "bounces")}"</p>
    <h2>{session.name}</h2>
    <div class="story" aria-live="polite"><Story level={level} is_won={is_won}/></div>
  </section>
}

view Story(level: Level, is_won: Bool) {
  if is_won {
    <p class="discovery"><strong>"All in! "</strong><span>{level.discovery}</span></p>
    if opened.current == :level(levels.size - 1) { <Standing/> }
  } else {
    <p><span>{level.brief}</span></p>
  }
}

// What a phone has no room for beside the table.
view More() {
  level = session.play.board.level

  <dialog.Dialog class="more" aria-label="Levels and words" on.close={overlays.close()}>
    <Masthead/>
    <LevelList on.choose={overlays.close()}/>
    <TableButtons/>
    <h2>{session.name}</h2>
    <Story level={level} is_won={session.play.is_won()}/>
    <footer>
      <MyWin/>
      <BackToTable/>
    </footer>
  </dialog.Dialog>
}
