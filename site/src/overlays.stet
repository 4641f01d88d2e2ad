// Which dialog is over the table, and the parts that the dialogs share.
import browser
import ./moves

pub type Overlay = help | more | tables | notice(Text) | link(Text)

pub var shown: Overlay? = none

pub fn open(wanted: Overlay) {
  moves.cancel()
  @shown = wanted
}

pub fn close() { @shown = none }

pub view BackToTable() {
  <button class="primary" on.click={close()}>"Back to the table"</button>
}

pub fn select_all(field: HTMLInputElement) { field.select() }
