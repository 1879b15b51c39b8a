// Joins text into JSON. It uses no encoder, so that a test doesn't share the program's, and escapes
// nothing, so that a test can write its own escapes.

pub fn quoted(text: Str) -> Text { "\"{text}\"" }
pub fn field(name: Str, value: Str) -> Text { "{quoted(name)}:{value}" }
pub fn text_field(name: Str, text: Str) -> Text { field(name, quoted(text)) }
pub fn list_field(name: Str, items: [Text]) -> Text { field(name, "[{items.join(",")}]") }
pub fn object(fields: [Text]) -> Text { "\{{fields.join(",")}}" }
