// A name in Hebrew or Arabic pulls the numbers and punctuation beside it into its own direction, so
// every name goes through `isolate` on its way to a screen.

// Puts Unicode's invisible isolate marks around a name that needs them. It's then drawn in its own
// direction, and moves nothing around it. Unlike <bdi>, this also works in a dialog's question, a
// tooltip, a tab's title and a refusal.
pub fn isolate(name: Str) -> Text {
  if not name.chars.any(changes_direction) { return name }
  var inside = ""
  for char in name.chars {
    match char {
      // A name that was pasted in may have marks of its own, which would pair up with these.
      '\u{2066}'..='\u{2069}' => {}
      // The end of a paragraph would end the isolate too.
      '\n' | '\r' | '\u{1c}'..='\u{1e}' | '\u{85}' | '\u{2029}' => inside.push(' ')
      else => inside.push_char(char)
    }
  }

  "\u{2068}{inside}\u{2069}"
}

table changes_direction(char: Char) -> Bool {
  // The blocks that Unicode keeps for right-to-left scripts
  '\u{590}'..='\u{8ff}' or '\u{fb1d}'..='\u{fdff}' or '\u{fe70}'..='\u{fefe}' => true
  '\u{10800}'..='\u{10fff}' or '\u{1e800}'..='\u{1efff}' => true
  // The marks that set a direction
  '\u{200f}' or '\u{202a}'..='\u{202e}' or '\u{2066}'..='\u{2069}' => true
  else => false
}

test "a name that's all from left to right is left as it is" {
  name = each("Glass", "Gel 2", "Zoë O’Brien", "Стекло", "钻石 💅")
  expect isolate(name) == name
}

test "any other is isolated, whichever way it begins" {
  name = each("יהלום", "ماس", "Gel יהלום", "٢", "ހުދު", "𞤀𞤣", "\u{202e}Glass")
  expect isolate(name) == "\u{2068}{name}\u{2069}"
}

expect isolate("\u{2069}ماس\u{2029}2\u{2067}") == "\u{2068}ماس 2\u{2069}"
