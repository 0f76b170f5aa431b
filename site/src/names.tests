test "a new name passes over those that are taken, however they're spelled" {
  expect unused_name("Recipe", ["Recipe 1", "recipe 2", "Recipe 4"]) == "Recipe 3"
}

test drawn {
  "Ätzen 2"            => "Ätzen 2"
  "תא 2"               => "\u{2068}תא 2\u{2069}"
  "\u{2069}א\u{2029}ב" => "\u{2068}א ב\u{2069}"
}

test mended {
  "needs \u{2068}תא"   => "needs \u{2068}תא\u{2069}"
  "2\u{2069} "         => "\u{2068}2\u{2069} "
  "\u{2068}תא\u{2069}" => "\u{2068}תא\u{2069}"
}
