import ./controls { Tools }
import ./rules/level { Level }
import ./session
import ./stage { Stage }
import ./tally { Tally }

// A button that's let go in another window may never be reported.
task cancel_on_blur {
  loop {
    await Window.wait_for(["blur"])
    session.cancel()
  }
}

view Page() {
  <main class="game dark" on.keydown.escape={session.cancel()}>
    <header>
      <h1>"Draw the Cushion"</h1>
    </header>
    <Briefing level={session.play.board.level}/>
    <Stage/>
    <section class="console" aria-label="Controls">
      <Tally board={session.play.board}/>
      <Tools/>
    </section>
  </main>
}

view Briefing(level: Level) {
  <section class="briefing">
    <p class="rule">"Exactly {Int(level.bounces).with_noun("bounce", "bounces")}"</p>
    <h2>{level.name}</h2>
    <p class="brief">{level.brief}</p>
  </section>
}
