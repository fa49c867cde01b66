test "a name is trimmed, and has to be there, short and new" {
  var shelf = Shelf()
  expect shelf.add("  Café ", Blend.alone(:atlas)) == "Café"
  other = Blend.alone(:elder)
  expect shelf.add(" ", other) fails :no_name
  expect shelf.add("é".repeat(41), other) fails :long_name
  expect shelf.add("CAFÉ", other) fails :name_taken
  expect shelf.add("é".repeat(40), other).char_count() == 40
}

test "a blend is only saved once" {
  var shelf = Shelf()
  _ = shelf.add("One", Blend.alone(:atlas))
  expect shelf.add("Two", Blend.alone(:atlas)) fails :already_saved("One")
  shelf.remove(Saved { name: "One", blend: Blend.alone(:atlas) })
  expect shelf.add("Two", Blend.alone(:atlas)) == "Two"
}

test "a restored blend keeps its name if that's free, and otherwise gets the first free number" {
  var shelf = Shelf()
  expect shelf.restore(Saved { name: "One", blend: Blend.alone(:atlas) }) == "One"
  expect shelf.restore(Saved { name: "ONE", blend: Blend.alone(:boreal) }) == "ONE (2)"
  expect shelf.restore(Saved { name: "One", blend: Blend.alone(:cirrus) }) == "One (3)"
  expect shelf.restore(Saved { name: "Two", blend: Blend.alone(:atlas) }) fails :already_saved(
    "One"
  )
}

test "a number doesn't make a restored name too long" {
  var shelf = Shelf()
  name = shelf.add("é".repeat(40), Blend.alone(:atlas))
  expect shelf.restore(Saved { name, blend: Blend.alone(:elder) }) == "{"é".repeat(36)} (2)"
}

test "a saved blend whose shares have been tampered with isn't read" {
  text = json.encode(Saved { name: "One", blend: Blend.alone(:atlas) })
  expect json.try_decode<Saved>(text) is not none
  for shares in ["90,0,0,0,0", "110,-10,0,0,0", "100,0,0,0", "9223372036854775807,1,0,0,0"] {
    expect json.try_decode<Saved>(text.replace("100,0,0,0,0", shares)) is none
  }
}
