// Estimates how wide text is, since the viewer of an SVG chooses the font. It errs on the wide
// side.
import unicode

pub table Style | size: Int | is_bold: Bool {
  title         | 26        | true
  heading       | 13        | true
  body          | 13        | false
  small         | 11        | false
}

// In hundredths of the font's size.
fn char_width(char: Char) -> Int {
  match char {
    ' ' | 'i' | 'j' | 'l' | 'f' | 't' | 'r' | 'I' | '.' | ',' | '/' => 35
    'M' | 'W' | 'm' | 'w' | '@' | '%' => 100
    'a'..='z' | '0'..='9' => 58
    else => 76 * unicode.char_width(char)
  }
}

pub fn Style.width(self, text: Str) -> Int {
  percent = if @is_bold { 108 } else { 100 }
  (text.char_list().sum(char_width) * @size * percent).ceil_div(100 * 100)
}

expect Style.body.width("WWW") > Style.body.width("iii")
expect Style.body.width("投影") >= 2 * Style.body.size
