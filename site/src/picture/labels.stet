// Fits each part of a station's caption into the room that it has. SVG doesn't wrap text, so this
// goes by the most that it could take up in any common font.
import ../names { isolate_end, isolate_start }
import ../rules/tool { Place, Tool }
import ./geometry { Anchor, half_width }

// `size` is the part's font size in stage.css, and `spread` is its width as a share of bold text's.
pub table Part | size: F64 | spread: F64 {
  title        | 20.0      | 1.0
  status       | 16.0      | 0.95
}

// The lines join up into the whole text. `x` is measured from the caption's point, and `max_size`
// is the largest font that fits. `rise` is how far the whole caption has to move up.
pub data Label { lines: List<Text>, anchor: Anchor, x: F64, max_size: F64, rise: F64 = 0.0 }

pub const line_height = 1.1

const margin = 5.0

// Two long names that run outward from the center line each keep this far from it.
const inset = 16.0

// Text shrinks to these shares of its size before it's broken between words, and within one.
const share_before_wrapping = 0.9
const share_before_splitting = 0.7

// The height that's free for a caption of several phrases. Above the hub, it takes two lines of
// this size at most, and the whole caption rises to make way.
const height_beside = 100.0
const stacked_size = 13.0

// A caption has a phrase for each chamber that it names, and is broken between those first.
pub fn label_for(tool: Tool, place: Place, part: Part, phrases: [Text]) -> Label {
  (point, anchor) = geometry.caption_of(tool, place)
  across = geometry.center_of(tool, place).x + point.x
  if anchor != :middle {
    room = half_width - margin - across.abs()
    lines =
      spaced(phrases, anchor).flat_map(it => wrap(it, anchor, room / (part.size * part.spread)))
    label = fit(part, lines, anchor, 0.0, room)
    if phrases.size == 1 { return label }
    return Label {
      ..label,
      max_size: min(label.max_size, height_beside / (line_height * F64(label.lines.size))),
    }
  }

  // Above or below the hub there's height for only one line of the full size.
  var best = fit_over_hub(part, [phrases.join(" ")], across)
  for count in 1..phrases.size {
    two = fit_over_hub(part, [phrases[..count].join(" "), phrases[count..].join(" ")], across)
    max_size = min(two.max_size, stacked_size)
    if max_size > best.max_size {
      best = Label {
        ..two,
        lines: spaced(two.lines, two.anchor),
        max_size,
        rise: line_height * max_size,
      }
    }
  }

  best
}

// A station there is either on the center line, or faces another across it.
fn fit_over_hub(part: Part, lines: [Text], across: F64) -> Label {
  if across.abs() < 1.0 {
    return fit(part, lines, :middle, 0.0, 2.0 * (half_width - margin))
  }

  centered = fit(part, lines, :middle, 0.0, 2.0 * (across.abs() - margin))
  if centered.max_size >= part.size { return centered }

  (outward, start) = if across > 0.0 { (Anchor.start, inset) } else { (Anchor.end, -inset) }
  fit(part, lines, outward, start - across, half_width - margin - inset)
}

fn fit(part: Part, take lines: List<Text>, anchor: Anchor, x: F64, room: F64) -> Label {
  Label { max_size: room / (part.spread * max(widest(lines), 1.0)), lines, anchor, x }
}

// Puts a space between each line and the next, at the ragged end, where it isn't seen.
fn spaced(lines: [Text], anchor: Anchor) -> List<Text> {
  List.filled_by(lines.size, at => {
    if anchor == :end and at > 0 { return " {lines[at]}" }
    if anchor != :end and at < lines.size - 1 { "{lines[at]} " } else { copy lines[at] }
  })
}

// Gives one line or two. `room` is in ems.
fn wrap(text: Str, anchor: Anchor, room: F64) -> List<Text> {
  var by_words: List<Text> = [text], anywhere: List<Text> = [text]
  if widest(by_words) * share_before_wrapping <= room { return by_words }

  for count in 1..text.char_count() {
    before = text.first_chars(count)
    after = text[before.size..]
    lines: List<Text> = [before, after]

    // A space goes at the ragged end of a line, where it isn't seen.
    is_at_space = if anchor == :end { after.starts_with(" ") } else { before.ends_with(" ") }
    if (is_at_space or before.ends_with("-")) and widest(lines) < widest(by_words) {
      by_words = lines
    }

    if widest(lines) < widest(anywhere) { anywhere = lines }
  }

  if widest(by_words) * share_before_splitting <= room { by_words } else { anywhere }
}

fn widest(lines: [Text]) -> F64 {
  var most = 0.0
  for line in lines {
    var width = 0.0
    for letter in line.chars { width += ems(letter) }
    most = max(most, width)
  }

  most
}

// No narrower than in DejaVu Sans Bold, which is a wide font, or in one with Arial Bold's widths.
fn ems(letter: Char) -> F64 {
  if letter == isolate_start or letter == isolate_end { return 0.0 }
  match letter {
    'i' | 'j' | 'l' | ' ' | 'I' | ',' => 0.38
    'f' | 'r' | 't' | '-' => 0.5
    'c' | 's' | 'z' | 'J' => 0.6
    'm' | 'w' | 'M' | 'W' => 1.11
    'a'..='z' | '0'..='9' | 'E' | 'F' | 'L' | 'T' => 0.72
    'A'..='Z' => 0.85
    else => 1.17
  }
}
