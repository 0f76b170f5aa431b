// The browser would turn a whole row of Hebrew or Arabic names round, arrows and all. So each such
// name is drawn between two invisible marks, inside which it takes its own direction.
pub const opening_mark: Char = '\u{2068}'
pub const closing_mark: Char = '\u{2069}'

// A name as it's drawn. What's saved or downloaded has it as it was typed.
pub fn drawn(name: Str) -> Text {
  var shown = ""
  for letter in name.chars {
    // These would reach past the marks: direction controls, and the ends of paragraphs.
    match letter {
      '\u{202a}'..='\u{202e}' | '\u{2066}'..='\u{2069}' => {}
      '\n' | '\r' | '\u{1c}'..='\u{1e}' | '\u{85}' | '\u{2029}' => shown.push(' ')
      else => shown.push_char(letter)
    }
  }

  if shown.chars.any(may_run_leftward) { "{opening_mark}{shown}{closing_mark}" } else { shown }
}

// The right-to-left mark, and the blocks that Unicode keeps for scripts that are written that way.
fn may_run_leftward(letter: Char) -> Bool {
  letter is '\u{590}'..='\u{8ff}' | '\u{200f}' | '\u{fb1d}'..='\u{fdff}' | '\u{fe70}'..='\u{fefc}'
    | '\u{10800}'..='\u{10fff}' | '\u{1e800}'..='\u{1efff}'
}

// A line that was broken partway through a name gets back the mark that it lost.
pub fn mended(line: Str) -> Text {
  marks = line.chars.filter(letter => letter == opening_mark or letter == closing_mark).list()
  start = if marks.first() == closing_mark { "{opening_mark}" } else { "" }
  end = if marks.last() == opening_mark { "{closing_mark}" } else { "" }
  "{start}{line}{end}"
}

test drawn {
  "Ätzen 2"            => "Ätzen 2"
  "תא 2"               => "\u{2068}תא 2\u{2069}"
  "\u{2069}א\u{2029}ב" => "\u{2068}א ב\u{2069}"
}

test mended {
  "needs \u{2068}תא"   => "needs \u{2068}תא\u{2069}"
  "2\u{2069} "         => "\u{2068}2\u{2069} "
  "\u{2068}תא\u{2069}" => "\u{2068}תא\u{2069}"
}
