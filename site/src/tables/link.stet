// The part of a link after its #, which holds a whole table: its design as JSON, in base64.
import codec
import json
import ./design { Design, Flaw, is_fair }

pub fn code_for(design: Design) -> Text fails Flaw {
  claim succeeds == (design.puzzle() succeeds)

  // A link gives exactly the table that was shared.
  claim if succeeds and design_in(result) returns opened { opened == design }

  _ = design.puzzle()
  encoded(design)
}

// It's none unless the code holds a table that could have been shared.
pub fn design_in(code: Str) -> Design? {
  claim if result is some(design) { design.puzzle() returns level and is_fair(level) }

  design = try decoded(code)
  _ = design.puzzle() catch _ { return none }
  design
}

fn encoded(design: Design) -> Text {
  claim identical(decoded(result), some(design))

  text = json.encode(design)
  proof codec.base64_round_trip(text, codec.base64_url_safe)
  codec.base64_url(text)
}

fn decoded(code: Str) -> Design? {
  bytes = try codec.from_base64_exact(code, codec.base64_url_safe)
  json.try_decode<Design>(try bytes.utf8())
}
