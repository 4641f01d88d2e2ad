// The tables that the player has made or been sent, in a dialog.
import browser
import icons { Icon }
import widgets/dialog
import ./level_list { standing }
import ./overlays { BackToTable, select_all }
import ./saves/opened
import ./saves/saves
import ./table_actions
import ./tables/design { name_from }
import ./tables/shelf { Kept }

pub view TableButtons() {
  <div class="table-buttons">
    <button class="small" on.click={table_actions.make_table()}>
      <Icon name={icons.plus}/>"Make a table"
    </button>
    <button class="small" aria-haspopup="dialog" on.click={overlays.open(:tables)}>
      <Icon name={icons.library}/>"My tables"
    </button>
  </div>
}

pub view MyTables() {
  <dialog.Dialog class="my-tables" aria-label="My tables" on.close={overlays.close()}>
    <h2>"My tables"</h2>
    <ul class="list" tabindex="-1">
      for id, kept in saves.shelf.tables key id {
        <Row id={id} kept={kept}/>
      }
    </ul>
    if saves.shelf.tables.is_empty() {
      <p class="muted">"There are none yet. Open any level, and choose Make a table."</p>
    }
    <footer><BackToTable/></footer>
  </dialog.Dialog>
}

action delete(id: Text, name: Text) {
  skip if running

  if await dialog.confirm(
    "Delete {name}?",
    detail: "This can't be undone.",
    accept: "Delete",
    is_destructive: true,
  ) {
    table_actions.delete_table(id)
  }
}

view Row(id: Str, kept: Kept) {
  var is_renaming = false
  name = kept.design().name

  <li tabindex="-1">
    if @is_renaming {
      <Rename id={id} name={name} on.close={@is_renaming = false}/>
    } else {
      <button
        class="plain open"
        aria-label="Open {name}"
        aria-description={summary(kept)}
        aria-current={if opened.current == :table(id) { "true" } else { none }}
        on.click={table_actions.open_table(id)}
      >
        <strong>{name}</strong>
        <small>
          if kept.medal() == :unaided { <Icon name={icons.star}/> }
          {summary(kept)}
        </small>
      </button>
      if kept is :own(_, _) {
        <button
          class="ghost icon"
          aria-label="Rename {name}"
          data-tip="Rename"
          on.click={@is_renaming = true}
        >
          <Icon name={icons.pencil}/>
        </button>
      }
      <button
        class="ghost icon"
        aria-label="Copy {name}"
        data-tip="Copy"
        on.click={table_actions.copy_table(id)}
      >
        <Icon name={icons.copy_plus}/>
      </button>
      <button
        class="ghost icon"
        aria-label="Delete {name}"
        data-tip="Delete"
        on.click={delete(id, name)}
      >
        <Icon name={icons.trash_2}/>
      </button>
    }
  </li>
}

fn summary(kept: Kept) -> Text {
  match kept {
    :own(made, _) => "Made from {made.original}"
    :shared(_, record) => "Shared{standing(record.medal)}"
  }
}

view Rename(id: Str, name: Str, on.close) {
  var typed: Text = name
  var is_refused = false

  fn save() {
    if name_from(@typed) is some(new_name) {
      saves.rename_table(id, new_name)
      on.close()
    } else {
      @is_refused = true
    }
  }

  <form class="rename" on.submit={save()} on.keydown.escape.prevent={on.close()}>
    <input
      aria-label="Name"
      aria-invalid={@is_refused}
      autofocus
      value={edit @typed}
      on.mount={select_all(element)}
    />
    <button>"Save"</button>
    <button type="button" class="ghost" on.click={on.close()}>"Cancel"</button>
    if @is_refused {
      <small class="danger" role="alert">"A name has 1 to 40 characters."</small>
    }
  </form>
}
