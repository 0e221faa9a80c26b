test "an animal counts once, and a visit starts with the first that hasn't been met" {
  var book = Logbook()
  for count, species in Species.all {
    expect book.met_count() == count and book.first_to_find() == species
    expect book.choose_after(:quick) == :classic
    expect book.meet(species) == (count == 4)
    expect not book.meet(:jelly)
  }

  expect book.met_count() == 5 and book.first_to_find() == :jelly
  expect book.choose_after(:quick) == :tough and book.choose_after(:tough) == :classic
}

test "a logbook reads back as it was saved" (book: Logbook) {
  expect json.try_decode<Logbook>(json.encode(book)) == book
}

test "a best has to be beaten, and belongs to one rubber" {
  var book = Logbook()
  expect book.record(:quick, 21) and not book.record(:quick, 21) and not book.record(:quick, 20)
  expect book.record(:classic, 3) and book.record(:quick, 22)
  expect Rubber.all.map(rubber => book.best(rubber)) == [3, 22, 0]
}
