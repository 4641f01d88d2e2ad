// The panel for arranging a table: which piece is selected, its numbers, and what was refused.
import icons { Icon }
import widgets/menus
import ./moves
import ./piece_keys { focus_table }
import ./piece_words { color_name, field_name, kind_name, piece_name, reason }
import ./rules/arrangement { Arrangement }
import ./rules/change { new_fan }
import ./rules/piece { Field, Kind, Piece }
import ./rules/shot { Color }
import ./session

const new_kinds: List<Kind> = [
  new_fan(:amber), new_fan(:blue), :pocket(:amber), :pocket(:blue), :post, :pillar,
]

// The arrow keys can then move the new piece.
fn add(kind: Kind) {
  moves.rearrange(:add(kind))
  focus_table()
}

fn type_number(piece: Int, field: Field, typed: Str) {
  number = typed.to_int() else return moves.refuse(:not_whole)
  small = i32.of(number) else return moves.refuse(:too_large)
  moves.rearrange(:set(piece, field, small))
}

pub view Arranger(arrangement: Arrangement, selected: Int?) {
  <section class="arranger" aria-label="Pieces">
    <div class="choices">
      <label>
        "Piece"
        <select value={selected} on.change={moves.select(value)}>
          <option value="">"None"</option>
          for i in 0..arrangement.pieces.size {
            <option value="{i}">{piece_name(arrangement.pieces, i)}</option>
          }
        </select>
      </label>
      <button
        class="icon"
        aria-label="Remove"
        data-tip="Remove"
        disabled={selected is none}
        on.click={moves.remove_selected()}
      >
        <Icon name={icons.trash_2}/>
      </button>
      <menus.Menu>
        view label() { "Add" }
        for i, kind in new_kinds key i {
          <menus.MenuItem on.click={add(kind)}>{kind_name(kind)}</menus.MenuItem>
        }
      </menus.Menu>
      <label>
        "Bounces"
        <select value={arrangement.bounces} on.change={moves.rearrange(:bounces(value))}>
          for count in 1..=3 { <option value="{count}">"{count}"</option> }
        </select>
      </label>
    </div>
    <div class="numbers">
      if selected is some(index) {
        <Numbers key={index} index={index} piece={arrangement.pieces[index]}/>
      } else {
        <p class="muted">"Drag a piece to move it, or select one to type its numbers."</p>
      }
    </div>
    <p class="refusal" role="alert">
      if session.play.refusal is some(refusal) { {reason(refusal)} }
    </p>
  </section>
}

view Numbers(index: Int, piece: Piece) {
  for field in Field.all {
    number = piece.get(field) else continue
    <label>
      {field_name(field, piece.kind)}
      <input type="number" value="{number}" on.change={type_number(index, field, value)}/>
    </label>
  }
  if piece.color() is some(color) {
    <label class="color">
      "Color"
      <select value={color} on.change={moves.rearrange(:recolor(index, value))}>
        for choice in Color.all {
          <option value={choice.name}>{color_name(choice)}</option>
        }
      </select>
    </label>
  }
}
