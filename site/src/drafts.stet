// The questions and rewordings that she has begun, which wait while she looks elsewhere.
import ./review/review { Spot }

// `source` is the text that the page put in the field.
pub data Field { spot: Spot, source: Text }

var written = Map<Field, Text>()

pub fn get(field: Field) -> Text? { copy @written.get(field) }

pub fn set(field: Field, text: Str) { @written[field] = text }

pub fn discard(field: Field) { _ = @written.swap_remove(field) }
