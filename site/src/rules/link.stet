// A finished room as the part of a link that follows the #, which no server ever sees.
import codec
import json
import ./design { Design }

const prefix = "room="

pub fn to_fragment(made: Design) -> Text { prefix + codec.base64_url(json.encode(made)) }

// Returns none if it's damaged. Reading a Design checks each rule of building, and plays its
// solution.
pub fn from_fragment(fragment: Str) -> Design? {
  claim if result is some(made) { not made.is_draft() }

  bytes = try codec.from_base64_exact(try fragment.strip_prefix(prefix), codec.base64_url_safe)
  made = try json.try_decode<Design>(try bytes.utf8())
  if made.is_draft() { none } else { made }
}

// A friend gets the very room that was sent.
pub proof fn link_reads_back(made: Design) {
  require not made.is_draft()
  claim from_fragment(to_fragment(made)) == made
}
