type Name = known(Knot) | other(Text)

fn Name.text(self) -> Text {
  match self {
    :known(knot) => knot.name
    :other(text) => text
  }
}

test "no saved name costs a score or a knot" (wins: Int, losses: Int, names: [Name], next: Knot) {
  tied = names.map(name => name.text())
  text = "\{\"wins\":{wins},\"losses\":{losses},\"tied\":{json.encode(tied)}}"
  var record = from_text(text) else panic("it can't be read")
  expect Knot.all.all(knot => record.tied.has(knot) == tied.has(knot.name))

  // Nor when it's saved again after another game.
  record.add(Setup { rival: :friend }, :knot, next, false)
  record = from_text(json.encode(record)) else panic("it can't be read again")
  expect (record.wins, record.losses) == (wins, losses)
  expect Knot.all.all(knot => record.tied.has(knot) == (tied.has(knot.name) or knot == next))
}
