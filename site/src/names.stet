// The names of tools, recipes and places: when two are the same, and how one is shown.
//
// A name has two forms. It's stored, sorted and downloaded as it was *typed*. On the page it's
// *drawn*, which may add invisible marks.
import unicode
import ./rules/tool { Place, Recipe, Tool }

// Anything longer wouldn't fit beside its chamber in the picture.
pub const max_chamber_name = 12
pub const max_name = 30

const load_port_name = "Load port"
const unload_port_name = "Unload port"

// Capitals, repeated spaces and invisible characters don't tell two names apart.
pub fn is_same_name(one: Str, other: Str) -> Bool {
  unicode.name_key(visible(one)) == unicode.name_key(visible(other))
}

pub fn has_name(names: [Text], name: Str) -> Bool { names.any(other => is_same_name(other, name)) }

pub fn is_blank_name(name: Str) -> Bool { visible(name).is_empty() }

pub fn is_port_name(name: Str) -> Bool {
  is_same_name(name, load_port_name) or is_same_name(name, unload_port_name)
}

// The first of "Chamber 1", "Chamber 2" and so on that isn't taken. A long stem is cut to fit.
pub fn unused_name(stem: Str, taken: [Text]) -> Text {
  var number = 1
  loop {
    ending = " {number}"
    name = "{stem.first_chars(max_name - ending.size)}{ending}"
    if not has_name(taken, name) { return name }
    number += 1
  }
}

// What can be seen of a name, with one space between its words.
fn visible(name: Str) -> Text {
  var seen = ""
  for letter in name.chars {
    // A Braille cell with no dots looks like a space.
    if letter.is_space() or letter == '\u{2800}' {
      seen.push(' ')
    } else if not is_invisible(letter) {
      seen.push_char(letter)
    }
  }

  seen.words().list().join(" ")
}

// Unicode's own list leaves out the control characters, and the marks for notes and objects.
fn is_invisible(letter: Char) -> Bool {
  unicode.is_default_ignorable(letter)
    or letter is '\u{0}'..='\u{1f}' | '\u{7f}'..='\u{9f}' | '\u{fff9}'..='\u{fffc}'
}

pub fn typed_place_name(tool: Tool, place: Place) -> Text {
  match place {
    :load_port => load_port_name
    :chamber(chamber) => tool.chambers[chamber]
    :unload_port => unload_port_name
  }
}

pub fn drawn_place_name(tool: Tool, place: Place) -> Text { drawn(typed_place_name(tool, place)) }

pub fn drawn_tool_name(tool: Tool) -> Text { drawn(tool.name) }

pub fn drawn_recipe_name(recipe: Recipe) -> Text { drawn(recipe.name) }

// The browser would turn a whole row of Hebrew or Arabic names round, arrows and all. So each such
// name is drawn between Unicode's two invisible isolate marks, where it takes its own direction.
pub const isolate_start: Char = '\u{2068}'
pub const isolate_end: Char = '\u{2069}'

// A view doesn't call this itself, but asks for the drawn name of the thing that it shows.
pub fn drawn(name: Str) -> Text {
  var shown = ""
  for letter in name.chars {
    // These would reach past the marks: direction controls, and the ends of paragraphs.
    match letter {
      '\u{202a}'..='\u{202e}' | '\u{2066}'..='\u{2069}' => {}
      '\n' | '\r' | '\u{1c}'..='\u{1e}' | '\u{85}' | '\u{2029}' => shown.push(' ')
      else => shown.push_char(letter)
    }
  }

  if shown.chars.any(may_run_leftward) { "{isolate_start}{shown}{isolate_end}" } else { shown }
}

// The right-to-left mark, and the blocks that Unicode keeps for scripts that are written that way.
fn may_run_leftward(letter: Char) -> Bool {
  letter is '\u{590}'..='\u{8ff}' | '\u{200f}' | '\u{fb1d}'..='\u{fdff}' | '\u{fe70}'..='\u{fefc}'
    | '\u{10800}'..='\u{10fff}' | '\u{1e800}'..='\u{1efff}'
}

// A line that was broken partway through a name gets back the mark that it lost.
pub fn mended(line: Str) -> Text {
  marks = line.chars.filter(letter => letter == isolate_start or letter == isolate_end).list()
  start = if marks.first() == isolate_end { "{isolate_start}" } else { "" }
  end = if marks.last() == isolate_start { "{isolate_end}" } else { "" }
  "{start}{line}{end}"
}
