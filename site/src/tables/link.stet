// The part of a link after its #, which holds a whole table: its design as JSON, in base64.
import codec
import json
import ./design { Design, Flaw, is_fair }

pub fn code_for(design: Design) -> Text fails Flaw {
  claim succeeds == (design.puzzle() succeeds)

  // A link gives exactly the table that was shared.
  claim if succeeds { design_in(result) == design }

  _ = design.puzzle()
  codec.base64_url(json.encode(design))
}

// It's none unless the code holds a table that could have been shared.
pub fn design_in(code: Str) -> Design? {
  claim if result is some(design) { design.puzzle() returns level and is_fair(level) }

  text = try (try codec.from_base64_exact(code, codec.base64_url_safe)).utf8()
  design = try json.try_decode<Design>(text)
  _ = design.puzzle() catch _ { return none }
  design
}
