// A numbered ball for each level. None is locked, so nobody is stuck on one.
import ./levels/catalog { levels }
import ./session

pub view LevelList() {
  <nav class="levels" aria-label="Levels">
    for i, level in levels key i {
      <button
        class="plain"
        aria-label="Level {i + 1}: {level.name}"
        aria-current={if i == session.level_index { "step" } else { none }}
        data-tip={level.name}
        on.click={session.open_level(i)}
      >
        "{i + 1}"
      </button>
    }
  </nav>
}
