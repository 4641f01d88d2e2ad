// Which level or table is open. A reload keeps this tab's own, and a new tab starts on whatever was
// opened last in any.
import storage
import ../levels/catalog { levels }
import ./choice { Choice, Opened }
import ./saves

live last_in_any_tab = storage.slot("opened", saves.opened_in_older_save)
live before_reload = storage.slot<Opened?>("open", none, area: :session, shows_notice: false)

var here = starting_point()
pub live current = @here.choice()

fn starting_point() -> Opened {
  saved = copy (@before_reload.value else @last_in_any_tab.value)
  level = levels.first_where(it => it.name == saved.level_name) else levels[0]
  can_resume = saved.table_id is some(id) and saves.shelf.resume(id) is not none
  Opened { level_name: level.name, table_id: if can_resume { saved.table_id } else { none } }
}

task keep_through_reload {
  restart on @here

  @before_reload.set(@here)
}

// It becomes both this tab's and the one that was opened last.
pub fn choose(choice: Choice) {
  match choice {
    :level(index) => {
      @here = Opened { level_name: levels[index].name, table_id: none }
      @last_in_any_tab.set(@here)
    }
    :table(id) => {
      @here.table_id = id
      @last_in_any_tab.change(it => it.table_id = id)
    }
  }
}

// Leaves the open table for this tab's latest level, which doesn't count as opening that.
pub fn go_back_to_level() { @here.table_id = none }

// A new tab then starts on the level that was opened last.
pub fn forget_last_table() { @last_in_any_tab.change(it => it.table_id = none) }

pub fn retry_failed_save() {
  if @last_in_any_tab.has_failed { @last_in_any_tab.set(@last_in_any_tab.value) }
}
