// A numbered ball for each level. None is locked, so nobody is stuck on one.
import icons { Icon }
import ./levels/catalog { levels }
import ./rules/progress { Medal }
import ./saves/opened
import ./saves/saves
import ./session

pub table standing(medal: Medal) -> Str {
  :unsolved => ""
  :hinted   => ", solved with a hint"
  :unaided  => ", solved with no hint"
}

pub view LevelList(on.choose) {
  <nav class="levels" aria-label="Levels">
    for i, level in levels key i {
      medal = saves.progress.medal(level)
      <button
        class="plain {medal.name}"
        aria-label="Level {i + 1}: {level.name}{standing(medal)}"
        aria-current={if opened.current == :level(i) { "step" } else { none }}
        data-tip="{level.name}{standing(medal)}"
        on.click={
          session.open(:level(i))
          on.choose()
        }
      >
        "{i + 1}"
        if medal == :unaided { <Icon name={icons.star}/> }
      </button>
    }
  </nav>
}

// What's said after the last level.
pub view Standing() {
  solved = levels.count(level => saves.progress.medal(level) != :unsolved)
  stars = levels.count(level => saves.progress.medal(level) == :unaided)

  <p>
    "You've solved {solved} of {levels.size} tables, and earned {stars.with_noun("star", "stars")}."
  </p>
}
