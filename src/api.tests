import tasks
import unicode
import server/scenarios
import ./bakery { admin, branch_json, ingredient_json, name_json, open_shop, with_server }

with scenarios

test "a refusal spells a date as a request does" (date: Date) {
  expect error.bad_request(spelled(date)).public_message() == "{date}"
}

// Each route that names something, with a body for this name.
fn requests_for(name: Str) -> List<(Str, Text)> {
  [
    ("/branches/1/equipment", name_json(name)),
    ("/branches", branch_json(name)),
    ("/products", name_json(name)),
    ("/ingredients", ingredient_json(name)),
    ("/ingredients", ingredient_json("flour", supplier: name)),
  ]
}

test "one thing can't be added twice, under names that read the same" {
  with_server(() => {
    _ = open_shop("Quay")
    for (path, body) in requests_for("étuve") { expect admin().post(path, body).status() == 201 }
    for name in ["étuve\t", "étuve\n", "\u{a0}étuve", "e\u{301}tuve", "étuve ", "ÉTUVE"] {
      for (path, body) in requests_for(name) { expect admin().post(path, body).status() == 409 }
    }

    for (path, body) in requests_for("étuve 2") { expect admin().post(path, body).status() == 201 }
  })
}

test "of two spellings that are sent at the same time, one is added" {
  with_server(() => {
    _ = open_shop("Quay")
    at = each(0..5)
    ((path, first), (_, second)) = (requests_for("rack")[at], requests_for("Rack\t")[at])
    (a, b) = simulate(
      only: [],
      () => tasks.all(
        () => admin().post(path, first).status(),
        () => admin().post(path, second).status(),
      ),
    )
    expect min(a, b) == 201 and max(a, b) == 409
  })
}

test "a name isn't new for a different space inside it, or a character that can't be seen" {
  with_server(() => {
    _ = open_shop("Quay")
    for (path, body) in requests_for("big mixer") {
      expect admin().post(path, body).status() == 201
    }

    for name in ["big\u{a0}mixer", "big  mixer", "big mixer\u{200b}", "\u{feff}big mixer"] {
      for (path, body) in requests_for(name) { expect admin().post(path, body).status() == 409 }
    }
  })
}

// All the characters that Unicode gives this property.
fn chars_with(property: Str) -> List<Char> {
  ranges = unicode.property_ranges(property) else panic("Unicode has the property")
  var chars = List<Char>()
  for at in 0..ranges.size by 2 {
    for code in ranges[at]..=ranges[at + 1] {
      chars.push(Char.of(u32(code)) else panic("it has no surrogates"))
    }
  }

  chars
}

test "only what a reader can see tells two names apart" {
  for space in chars_with("White_Space") {
    expect is_same_name("big étuve", "{space}Big{space}{space}étuve{space}")
    expect not is_same_name("rack 1 2", "rack{space}12")
  }

  letters = "big e\u{301}tuve".char_list()
  for unseen in chars_with("Default_Ignorable_Code_Point") + chars_with("Control") {
    if unseen.is_space() { continue }
    expect is_same_name("big étuve", letters.map(letter => "{unseen}{letter}").join(""))
    expect is_same_name("big étuve", "big {unseen} étuve {unseen}")
    expect not is_same_name("big étuve", "big {unseen}etuve")
  }
}
