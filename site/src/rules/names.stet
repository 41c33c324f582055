// A region's name goes into the style rules as it is, so it has to be a word that CSS accepts.

const max_size = 20

const reserved: List<Text> = [
  "auto", "span", "none", "default", "inherit", "initial", "unset", "revert", "revert-layer",
  "revert-rule",
]

pub type Name = Text where fault_in(it) is none

pub table NameError | message: Str {
  empty             | "Type a name first."
  too_long          | "Use at most 20 characters."
  bad_start         | "Start with a letter from a to z."
  bad_character     | "Use only a to z, digits and hyphens."
  reserved          | "CSS keeps that word for itself."
  taken             | "Another region has that name."
}

fn fault_in(text: Str) -> NameError? {
  if text.is_empty() { return :empty }
  if text[0] is not 'a'..='z' { return :bad_start }
  if text.bytes.any(byte => byte is not 'a'..='z' | '0'..='9' | '-') { return :bad_character }
  if text.size > max_size { return :too_long }
  if reserved.has(text) { return :reserved }
  none
}

// Reads what someone typed, so that " Hero Image" becomes "hero-image".
pub fn read_name(typed: Str) -> Name {
  text = typed.lower_ascii().words().list().join("-")
  if fault_in(text) is some(fault) { fail fault }
  text
}

expect read_name(" Hero  Image 2") == "hero-image-2"
expect read_name("  ") fails NameError.empty
expect read_name("2nd") fails NameError.bad_start
expect read_name("a;b") fails NameError.bad_character
expect read_name("a".repeat(20)).size == 20
expect read_name("a".repeat(21)) fails NameError.too_long
expect read_name("Auto") fails NameError.reserved

test "no word that means something else after grid-area can be a name" {
  word = each(
    "span",
    "none",
    "default",
    "inherit",
    "initial",
    "unset",
    "revert",
    "revert-layer",
    "revert-rule",
  )
  expect read_name(word) fails NameError.reserved
}
