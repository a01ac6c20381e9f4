// How a catalog's identifiers changed when it moved to another address.
import json { Json }

// Every text starts with an empty one, so this rules those out too.
pub data Renaming { from: Text, to: Text }
  where not from.starts_with(to) and not to.starts_with(from),
    "neither from nor to may be empty, or start with the other"

pub Renaming is Json

pub fn Renaming.new_identifier(self, identifier: Str) -> Text {
  claim if identifier.starts_with(@from) {
    result.bytes == @to.bytes + identifier.bytes[@from.size..]
  } else {
    result == identifier
  }

  claim not result.starts_with(@from)

  rest = identifier.strip_prefix(@from) else return identifier
  @to + rest
}
