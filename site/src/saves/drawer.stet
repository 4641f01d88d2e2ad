// Keeps values in the browser, each under its own key. A browser has no lock on its storage, so
// when two tabs write one key at about the same moment, one of the writes is lost. storage.records
// has a key for each too, but isn't ready until after the page has started.
import calls
import json { Json }
import storage

const cannot_save = "Your changes couldn't be saved on this device."

pub helper drawer<T: Json + Copy + Owned>(name: Str, on.outside_change) {
  // What was last read or written.
  var stored = texts_in(name)

  // What couldn't be written, which the next save tries again. A none is a removal.
  var unsaved = Map<Text, Text?>()

  // It has what's unsaved too, and leaves out any text that can't be read.
  pub var all = decoded<T>(@stored)

  live other_tabs = storage.watch("{name}/", on.outside_change: hear_other_tab())

  fn hear_other_tab() {
    read_again()
    on.outside_change()
  }

  // Until its own work is saved, a tab takes nothing from another.
  pub fn read_again() {
    if not @unsaved.is_empty() { return }
    now = texts_in(name)
    if now == @stored { return }
    @all.retain((key, _) => now.has(key))
    for key, text in now {
      if @stored.get(key) != text { put(edit @all, key, json.try_decode<T>(text)) }
    }

    @stored = now
  }

  // Removes the key if the value is none.
  pub fn set(key: Str, value: T?) {
    if @stored.get(key) is some(text) and json.try_decode<T>(text) is none {
      _ = Storage.set(:local, "{name}.unread", text)
    }

    // Work that has waited could erase what another tab has saved meanwhile.
    is_behind = not @unsaved.is_empty() and texts_in(name) != @stored
    put(edit @all, key, value)
    @unsaved[key] = value.map(it => json.encode(it))
    if is_behind { return }

    // The shortest go first, since they may make room for the rest.
    for waiting in @unsaved.keys().sorted_by(it => @unsaved[it]?.size else 0) {
      if Storage.set(:local, "{name}/{waiting}", @unsaved[waiting]) {
        put(edit @stored, waiting, @unsaved[waiting])
        _ = @unsaved.swap_remove(waiting)
      }
    }
  }

  // As with a slot, the notice stays until it's dismissed or a save works. Any other kind of error
  // would go at the next press.
  task report_failure {
    restart on @unsaved.is_empty()

    if not @unsaved.is_empty() {
      fail calls.CallError { kind: :uncertain, message: cannot_save }
    }
  }
}

fn texts_in(name: Str) -> Map<Text, Text> {
  var texts = Map<Text, Text>()
  prefix = "{name}/"
  for whole in Storage.keys(:local) {
    key = whole.strip_prefix(prefix) else continue
    put(edit texts, key, Storage.get(:local, whole))
  }

  texts
}

fn decoded<T: Json + Copy + Owned>(texts: Map<Text, Text>) -> Map<Text, T> {
  var values = Map<Text, T>()
  for key, text in texts { put(edit values, key, json.try_decode<T>(text)) }
  values
}

fn put<T: Owned>(edit values: Map<Text, T>, key: Str, take value: T?) {
  if take value is some(present) { values[key] = present } else { _ = values.swap_remove(key) }
}
