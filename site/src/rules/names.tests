test "a name that's used three times is reported once" {
  expect repeated(["Plate", "Cup", "plate", "PLATE", "Cup"]) == ["plate", "Cup"]
  expect repeated([]) == []
}

test "names that look the same on paper are the same" {
  other = each("side plate", "Side  plate", "Side\u{a0}plate", "Side\tplate", "Side plate\u{a0}")
  expect repeated(["Side plate", other]) == [other]
  expect repeated(["Rosé", "Rose\u{301}"]).size == 1
}

test "names that can be told apart aren't" {
  expect repeated(["Plate", "Plates", "Plate 2", "Side plate", "Rose", "Rosé"]) == []
}

test "a character that isn't printed never tells two names apart" {
  ranges = unicode.property_ranges("Default_Ignorable_Code_Point") else panic("Unicode has that")
  for code in ranges {
    unseen = Char.of(code) else panic("those are characters")
    for name in ["{unseen}Side plate", "Si{unseen}de plate", "Side {unseen} plate"] {
      expect repeated(["Side plate", name]) == [name]
    }
  }
}
