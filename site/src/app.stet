import ./controls { Actions, Tools }
import ./rules/level { Level }
import ./session
import ./stage { Stage }
import ./tally { Tally }

// A button that's let go in another window may never be reported.
task cancel_on_blur {
  loop {
    await Window.wait_for(["blur"])
    session.cancel()
  }
}

view Page() {
  <main class="game dark" on.keydown.escape={session.cancel()}>
    <header>
      <h1>"Draw the Cushion"</h1>
    </header>
    <Briefing level={session.play.board.level} is_won={session.play.is_won()}/>
    <Stage/>
    <section class="console" aria-label="Controls">
      <Tally board={session.play.board}/>
      <Actions/>
      <Tools/>
    </section>
  </main>
}

view Briefing(level: Level, is_won: Bool) {
  <section class="briefing">
    <p class="rule">"Exactly {Int(level.bounces).with_noun("bounce", "bounces")}"</p>
    <h2>{level.name}</h2>
    <div class="story" aria-live="polite">
      if is_won {
        <p class="discovery"><strong>"All in! "</strong>{level.discovery}</p>
      } else {
        <p>{level.brief}</p>
      }
    </div>
  </section>
}
