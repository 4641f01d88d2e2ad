import widgets/tooltips
import ./controls { Actions, Tools }
import ./level_list { LevelList }
import ./rules/level { Level }
import ./session
import ./stage { Stage }
import ./tally { Tally }

// A button that's let go in another window may never be reported.
task cancel_on_blur {
  loop {
    await Window.wait_for(["blur"])
    session.cancel()
  }
}

view Page() {
  <main class="game dark" on.keydown.escape={session.cancel()}>
    <header>
      <h1>"Draw the Cushion"</h1>
      <LevelList/>
    </header>
    <Briefing level={session.play.board.level} is_won={session.play.is_won()}/>
    <Stage/>
    <section class="console" aria-label="Controls">
      <Tally board={session.play.board}/>
      <Actions/>
      <Tools/>
    </section>
    <tooltips.Tooltips/>
  </main>
}

view Briefing(level: Level, is_won: Bool) {
  <section class="briefing">
    <p class="rule">
      "Level {session.level_index + 1} · exactly {Int(level.bounces).with_noun("bounce", "bounces")}"
    </p>
    <h2>{level.name}</h2>
    <div class="story" aria-live="polite">
      if is_won {
        <p class="discovery"><strong>"All in! "</strong>{level.discovery}</p>
      } else {
        <p>{level.brief}</p>
      }
    </div>
  </section>
}
