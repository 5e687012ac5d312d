// Helps the parsers' tests to lay a text out with any kind of white space.

pub table Space  | text: Str {
  blank          | " "
  wide           | "   "
  tab            | "\t"
  line_break     | "\n"
  windows_break  | "\r\n"
  indented_break | " \n\n  "
}

// Each _ becomes the next of the spaces. Also returns the place of the @, which is left out.
pub fn laid_out(pattern: Str, spaces: [Space; 5]) -> (Text, Int) {
  var text = "", column = 0
  for at, char in pattern.char_list() {
    match char {
      '_' => text.add(spaces[at % 5].text)
      '@' => column = text.char_count() + 1
      else => text.push_char(char)
    }
  }

  (text, column)
}
