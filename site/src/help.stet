// The rules and the controls, in a dialog.
import widgets/dialog
import widgets/shortcuts
import ./commands
import ./overlays { BackToTable }

pub view Help() {
  <dialog.Dialog class="help" aria-label="How to play" on.close={overlays.close()}>
    <h2 tabindex="-1" autofocus>"How to play"</h2>
    <p>"You can't aim the shots. Bend the table until every one of them scores."</p>
    <div class="columns">
      <div class="wide">
        <h3>"The rules"</h3>
        <ul>
          <li>"A ball leaves a cushion at the angle it arrived. Straight rails count too."</li>
          <li>"It scores only in its own pocket, after exactly the level's number of bounces."</li>
          <li>"A post stops it, and so does one cushion too many. Other balls don't."</li>
          <li>"Solid lines score and dashed ones don't. The balls follow them exactly."</li>
        </ul>
        <h3>"Bending"</h3>
        <ul>
          <li>"Drag a brass peg, or drag the wood beside it to slide its whole stretch."</li>
          <li>"Draw across the dotted tracks, and the pegs jump to your line."</li>
          <li>"For small moves, turn on Fine or hold Shift. Escape drops a drag."</li>
          <li>"Or Tab to a peg and use the arrow keys, with Shift for long steps."</li>
          <li>"Hint chalks one answer. Win without it to earn a star."</li>
          <li>"My win puts the pegs back where they last won. A phone may have it under More."</li>
        </ul>
        <h3>"Tables of your own"</h3>
        <ul>
          <li>"Make a table copies this one. Arrange lets you add pieces and drag them."</li>
          <li>"Or choose a piece, Tab to the table, and use the arrow keys or Delete."</li>
          <li>"The room is 1000 by 700. Degrees run clockwise from east, and Aim turns a fan."</li>
          <li>"Share gives a link, once your table is won and isn't won unbent."</li>
        </ul>
      </div>
      <div class="wide-only">
        <h3>"Keys"</h3>
        <shortcuts.Sheet commands={commands.all}/>
      </div>
    </div>
    <footer><BackToTable/></footer>
  </dialog.Dialog>
}
