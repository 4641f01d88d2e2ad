// What the page calls each piece and number, and how it explains a refusal.
import ./rules/arrangement { Refusal }
import ./rules/piece { Field, Kind, Piece, sizes }
import ./rules/shot { Color }

pub table color_name(color: Color) -> Str {
  :amber => "Amber"
  :blue  => "Blue"
}

pub fn kind_name(kind: Kind) -> Text {
  match kind {
    :fan(color, _) => "{color_name(color)} fan"
    :pocket(color) => "{color_name(color)} pocket"
    :post => "Post"
    :pillar => "Pillar"
  }
}

// Pieces are numbered if there are several of a kind.
pub fn piece_name(pieces: [Piece], index: Int) -> Text {
  name = kind_name(pieces[index].kind)
  if pieces.count(piece => kind_name(piece.kind) == name) == 1 { return name }
  "{name} {pieces[..=index].count(piece => kind_name(piece.kind) == name)}"
}

pub table field_name(field: Field, kind: Kind) -> Str {
  :x     | _          => "X"
  :y     | _          => "Y"
  :size  | :fan(_, _) => "Balls"
  :size  | _          => "Radius"
  :aim   | _          => "Aim"
  :first | _          => "First"
  :last  | _          => "Last"
}

table noun(kind: Kind) -> Str {
  :fan(_, _) => "fan"
  :pocket(_) => "pocket"
  :post      => "post"
  :pillar    => "pillar"
}

pub fn reason(refusal: Refusal) -> Text {
  match refusal {
    :bounces => "A table needs 1, 2 or 3 bounces."
    :no_fan => "A table needs at least one fan."
    :too_many(:fan(_, _)) => "A table has at most four fans."
    :too_many(:pocket(color)) => "A table has at most one {color.name} pocket."
    :too_many(:post) => "A table has at most six posts."
    :too_many(:pillar) => "A table has at most two pillars."
    :wrong_size(kind) => {
      range = "{sizes(kind).0} to {sizes(kind).1}"
      if kind is :fan(_, _) {
        "A fan has {range} balls."
      } else {
        "A {noun(kind)}'s radius is {range}."
      }
    }
    :out_of_room(kind) => "The {noun(kind)} has to stay in the room."
    :overlap(one, other) => "A {noun(one)} and a {noun(other)} would overlap."
    :cushion => "That's too near the cushion, or on its wrong side."
    :unbent_cushion => "That's too near the unbent cushion, or on its wrong side."
    :no_space(kind) => "There's no free spot for a {noun(kind)}."
    :not_whole => "Type a whole number."
    :too_large => "That number is too large."
  }
}
