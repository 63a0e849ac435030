// The kinds of text that requests give and rows keep, each with its limits.

// The wholesaler's own identifier for a pharmacy or a product. It's safe to put in a path.
pub type Code = Text where is_code(it), "must be 1 to 40 capital letters, digits or hyphens"

fn is_code(text: Str) -> Bool {
  1 <= text.size <= 40 and text.bytes.all(byte => byte is 'A'..='Z' | '0'..='9' | '-')
}

pub type Name = Text where 1 <= it.size <= 200

pub type BatchNumber = Text
  where is_batch_number(it), "must be 1 to 40 ASCII characters, with no spaces"

fn is_batch_number(text: Str) -> Bool {
  1 <= text.size <= 40 and text.bytes.all(byte => byte is '!'..='~')
}

pub type Reason = Text where 1 <= it.size <= 4_000
