import random
import ./examples { Example }
import ./names { typed_place_name }
import ./rules/tool { Place }

fn problem_after(change: fn(edit Draft)) -> Text {
  var draft = Draft(Example.two_products.tool())
  change(edit draft)
  draft.problem(["Taken"]) else ""
}

test "an untouched draft gives back its tool" {
  tool = each(Example.all).tool()
  expect Draft(tool).to_tool([]) == tool
}

test "removing a chamber drops its steps, and the others keep their chambers" {
  var draft = Draft(Example.two_products.tool())
  draft.remove_chamber(1)
  tool = draft.to_tool([])
  expect tool.recipes[0].steps.map(step => tool.chambers[step.chamber])
    == ["Clean", "Deposit", "Cool"]
}

test "a chamber keeps its origin through a renaming and a removal, and an added one has none" {
  var draft = Draft(Example.two_products.tool())
  draft.chambers[2].name = "Etch"
  draft.remove_chamber(1)

  // The new chamber has the id, the position and the name of the one that was just removed.
  draft.remove_chamber(4)
  draft.add_chamber()
  draft.chambers[3].name = "Cool"
  expect draft.chambers[3].id == 4
  expect draft.chamber_origins() == [0, 2, 3, none]
}

fn listed_in(draft: Draft) -> List<Text> {
  tool = draft.to_tool([])
  tool.recipes[0].steps.map(step => step.chambers().map(it => tool.chambers[it]).join("/"))
}

test "a removed chamber comes off every list, and a step goes only when its list is empty" {
  var draft = Draft(Example.twin_etch.tool())
  draft.remove_chamber(0)
  expect listed_in(draft) == ["Etch B", "Rinse", "Etch B"]
  draft.remove_chamber(1)
  expect listed_in(draft) == ["Rinse"]
}

type Change = add | choose(at: u8, chamber: u8) | remove_chamber(u8)

// A Step can't be made with a chamber twice or with a fourth, so `to_tool` would panic.
test "whatever is chosen, a step lists up to three different chambers" (changes: List<Change>) {
  var draft = Draft(Example.two_products.tool())
  for change in changes {
    edit step = draft.recipes[0].steps[0]
    match change {
      :add => {
        spare = step.spare_chamber(draft.chambers)
        expect (spare is none) == (step.chamber_ids.size == min(3, draft.chambers.size))
        if spare is some(id) { step.chamber_ids.push(id) }
      }
      :choose(number, chamber) => {
        (at, id) =
          (number % step.chamber_ids.size, draft.chambers[chamber % draft.chambers.size].id)
        step.choose(at, id)
        expect step.chamber_ids[at] == id
      }

      // Cool is kept, as a tool always has a chamber, and so the other recipe always has a step.
      :remove_chamber(id) => draft.remove_chamber(id % 4)
    }

    if draft.recipes[0].steps.is_empty() {
      expect draft.problem([]) == "Gate needs at least one step."
      draft.add_step(0)
    }

    expect draft.problem([]) is none
  }
}

test "removing a recipe drops its wafers, and the others keep their recipes" {
  var draft = Draft(Example.two_products.tool())
  draft.remove_recipe(0)
  draft.add_recipe()
  tool = draft.to_tool([])
  expect tool.lot.map(recipe => tool.recipes[recipe].name)
    == ["Contact", "Contact", "Contact", "Recipe 1"]
}

test "a time that's out of range or isn't a whole number is refused" {
  typed = each("", "0", "-5", "2.5", "3601", "soon")
  expect problem_after(draft => draft.recipes[1].steps[2].seconds = typed)
    == "Step 3 of Contact has to take a whole number of seconds, from 1 to 3600."
}

test "a taken, blank or long name, an empty recipe and an empty lot are each explained" {
  expect problem_after(draft => draft.name = "taken") == "There’s already a tool called “taken”."
  expect problem_after(draft => draft.chambers[2].name = " ") == "Every chamber needs a name."
  expect problem_after(draft => draft.chambers[2].name = "etch ")
    == "There’s already a chamber called “etch”."
  expect problem_after(draft => draft.chambers[2].name = "Electroplating").contains("too long")
  expect problem_after(draft => draft.recipes[0].steps.clear()) == "Gate needs at least one step."
  expect problem_after(draft => draft.lot.clear()) == "The lot needs at least one wafer."
}

test "a new recipe doesn't overfill the lot" {
  var draft = Draft(Example.two_products.tool())
  while draft.lot.size < max_wafers { draft.add_wafer(0) }
  draft.add_recipe()
  expect draft.to_tool([]).lot.size == max_wafers
}

test "a chamber can't have a port's name" {
  expect problem_after(draft => draft.chambers[1].name = "Unload port")
    == "Every tool has a port called “Unload port”, so a chamber needs another name."
}

test "no two places that a wafer can be in share a name" {
  tool = Example.two_products.tool()
  chambers = List.filled_by(tool.chambers.size, at => Place.chamber(at))
  places = chambers + [Place.load_port, Place.unload_port]
  (renamed, namesake) = (each(0..chambers.size), each(places))
  name = typed_place_name(tool, namesake)
  typed = each(copy name, name.upper_ascii(), " {name} ")
  is_accepted = problem_after(draft => draft.chambers[renamed].name = copy typed) == ""
  expect is_accepted == (namesake == chambers[renamed])
}

test "repeated spaces and invisible characters don't make a name, nor tell two apart" {
  (typed, message) = each(
    ("Etch\u{200b}", "There’s already a chamber called “Etch”."),
    ("Load  port", "Every tool has a port called “Load  port”, so a chamber needs another name."),
    ("\u{200b}", "Every chamber needs a name."),
  )
  expect problem_after(draft => draft.chambers[0].name = typed) == message
}

test "one space tells two names apart, and a second doesn't" {
  (typed, message) = each(("EtchA", ""), ("Etch  A", "There’s already a chamber called “Etch  A”."))
  expect problem_after(draft => {
    draft.chambers[0].name = "Etch A"
    draft.chambers[1].name = typed
  }) == message
}

const spaces: List<Text> = [" ", "\t", "\u{a0}", "\u{2003}", "\u{2800}", "\u{3000}"]

const invisibles: List<Text> = [
  "\u{1}",
  "\u{7f}",
  "\u{ad}",
  "\u{34f}",
  "\u{200b}",
  "\u{200d}",
  "\u{200f}",
  "\u{202e}",
  "\u{2060}",
  "\u{3164}",
  "\u{fe0f}",
  "\u{feff}",
  "\u{fff9}",
  "\u{fffc}",
  "\u{e0041}",
]

// The last is a Cyrillic letter.
const looks: List<Text> = ["", "a", "é", "a b", "ab", "b a", "\u{430}"]

// Another way to type a name, which looks the same but for its capitals.
fn disguise(name: Str, edit rng: random.Rng) -> Text {
  var typed = ""
  for letter in " {unicode.nfd(name)} ".chars {
    if letter != ' ' {
      typed.add(if rng.below(2) == 0 { "{letter}" } else { unicode.upper("{letter}") })
    } else {
      for _ in 0..=rng.below(2) { typed.add(spaces[rng.below(spaces.size)]) }
    }

    if rng.below(3) == 0 { typed.add(invisibles[rng.below(invisibles.size)]) }
  }

  if typed.char_count() <= max_chamber_name { typed } else { disguise(name, edit rng) }
}

test "a name is accepted just when it can be seen, and looks unlike the others" (seed: u32) {
  var rng = random.new(seed)
  for kind in ["chamber", "recipe", "tool"] {
    (old_look, new_look) = (looks[1 + rng.below(looks.size - 1)], looks[rng.below(looks.size)])
    (taken, typed) = (disguise(old_look, edit rng), disguise(new_look, edit rng))
    var draft = Draft(Example.two_products.tool())
    match kind {
      "chamber" => (draft.chambers[0].name, draft.chambers[1].name) = (copy taken, copy typed)
      "recipe" => (draft.recipes[0].name, draft.recipes[1].name) = (copy taken, copy typed)
      else => draft.name = typed
    }

    problem = draft.problem([taken])
    if new_look == "" {
      expect problem == "Every {kind} needs a name."
    } else if new_look == old_look {
      expect problem is some(message) and message.starts_with("There’s already a {kind} called “")
    } else {
      expect problem is none
    }
  }
}
