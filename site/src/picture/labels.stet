// Fits each part of a station's caption into the room that it has. SVG doesn't wrap text, so this
// goes by the most that it could take up in any common font.
import ../rules/tool { Place, Tool }
import ./geometry { Anchor, half_width }

// `size` is the part's font size in stage.css, and `spread` is its width as a share of bold text's.
pub table Part | size: F64 | spread: F64 {
  title        | 20.0      | 1.0
  status       | 16.0      | 0.95
}

// The lines join up into the whole text. `x` is measured from the caption's point, and `max_size`
// is the largest font that fits.
pub data Label { lines: List<Text>, anchor: Anchor, x: F64, max_size: F64 }

const margin = 5.0

// Two long names that run outward from the center line each keep this far from it.
const inset = 16.0

// Text shrinks to these shares of its size before it's broken between words, and within one.
const share_before_wrapping = 0.9
const share_before_splitting = 0.7

pub fn label_for(tool: Tool, place: Place, part: Part, text: Str) -> Label {
  (point, anchor) = geometry.caption_of(tool, place)
  across = geometry.center_of(tool, place).x + point.x
  if anchor != :middle {
    room = half_width - margin - across.abs()
    return fit(part, wrap(text, anchor, room / (part.size * part.spread)), anchor, 0.0, room)
  }

  // Above or below the hub there's height for only one line. A station there is either on the
  // center line, or faces another across it.
  if across.abs() < 1.0 {
    return fit(part, [text], :middle, 0.0, 2.0 * (half_width - margin))
  }

  centered = fit(part, [text], :middle, 0.0, 2.0 * (across.abs() - margin))
  if centered.max_size >= part.size { return centered }

  (outward, start) = if across > 0.0 { (Anchor.start, inset) } else { (Anchor.end, -inset) }
  fit(part, [text], outward, start - across, half_width - margin - inset)
}

fn fit(part: Part, take lines: List<Text>, anchor: Anchor, x: F64, room: F64) -> Label {
  Label { max_size: room / (part.spread * max(widest(lines), 1.0)), lines, anchor, x }
}

// Gives one line or two. `room` is in ems.
fn wrap(text: Str, anchor: Anchor, room: F64) -> List<Text> {
  var by_words: List<Text> = [text], anywhere: List<Text> = [text]
  if widest(by_words) * share_before_wrapping <= room { return by_words }

  for count in 1..text.char_count() {
    before = text.first_chars(count)
    after = text[before.size..]
    lines: List<Text> = [before, after]

    // A space goes at the ragged end of a line, where it isn't seen.
    is_at_space = if anchor == :end { after.starts_with(" ") } else { before.ends_with(" ") }
    if (is_at_space or before.ends_with("-")) and widest(lines) < widest(by_words) {
      by_words = lines
    }

    if widest(lines) < widest(anywhere) { anywhere = lines }
  }

  if widest(by_words) * share_before_splitting <= room { by_words } else { anywhere }
}

fn widest(lines: [Text]) -> F64 {
  var most = 0.0
  for line in lines {
    var width = 0.0
    for letter in line.chars { width += ems(letter) }
    most = max(most, width)
  }

  most
}

// No narrower than in DejaVu Sans Bold, which is a wide font, or in one with Arial Bold's widths.
fn ems(letter: Char) -> F64 {
  match letter {
    'i' | 'j' | 'l' | ' ' | 'I' | ',' => 0.38
    'f' | 'r' | 't' | '-' => 0.5
    'c' | 's' | 'z' | 'J' => 0.6
    'm' | 'w' | 'M' | 'W' => 1.11
    'a'..='z' | '0'..='9' | 'E' | 'F' | 'L' | 'T' => 0.72
    'A'..='Z' => 0.85
    else => 1.17
  }
}
