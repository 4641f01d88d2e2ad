// Giving a link to the open table, and opening one that's been given.
import browser
import router
import widgets/dialog
import ./overlays { BackToTable, select_all }
import ./session
import ./table_actions
import ./tables/design { Flaw }
import ./tables/link { code_for, design_in }

table why_not(flaw: Flaw) -> Str {
  :not_won    => "This table isn't won as it stands. Line up every shot, and then share it."
  :won_unbent => "This table is won unbent too, so there's nothing to solve. Make it harder first."
  :damaged    => "This table's save is damaged, so it can't be shared."
}

const bad_link = "That link can't be opened. It's cut short, or doesn't hold a table that can be shared. Nothing of yours has changed."

pub fn share() {
  some(:own(made, _)) = session.kept_table else return
  code = code_for(made) catch flaw { return overlays.open(:notice(why_not(flaw))) }
  overlays.open(:link("{window.origin}{page_path()}#{code}"))
}

fn page_path() -> Text { router.url.cut('#').0.cut('?').0 }

task open_link {
  restart on router.fragment()

  code = router.fragment()
  if code.is_empty() { return }
  if design_in(code) is some(design) {
    table_actions.open_shared(design)
  } else {
    overlays.open(:notice(bad_link))
  }

  // Otherwise a reload would open the link again, even after its table had been left or deleted.
  router.replace(Href.on_this_site(page_path()) else "#")
}

pub view LinkDialog(address: Str) {
  var outcome = ""

  task copy_link {
    is_copied = await Clipboard.write(address)
    @outcome = if is_copied { "The link has been copied." } else { "Copy the link from here." }
  }

  <dialog.Dialog aria-label="Share this table" on.close={overlays.close()}>
    <h2>"Share this table"</h2>
    <label>
      "Link"
      <input readonly autofocus value={address} on.mount={select_all(element)}/>
    </label>
    <p role="status">"{@outcome} Later changes to your table won't alter it."</p>
    <footer><BackToTable/></footer>
  </dialog.Dialog>
}
