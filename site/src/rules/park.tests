test "a geyser needs a name of its own" {
  var park = Park()
  id = park.add("  Beehive ", Notebook())
  expect park.find(id)?.name == "Beehive"
  expect park.add(" ", Notebook()) fails NameProblem.blank
  expect park.add("BEEHIVE", Notebook()) fails NameProblem.taken
  park.rename(id, "BeeHive")
  expect park.rename(park.add("Daisy", Notebook()), "beehive") fails NameProblem.taken
  expect park.geysers.map(geyser => geyser.name) == ["BeeHive", "Daisy"]
}

test "a removed geyser's id isn't given to the next" {
  var park = Park()
  removed = park.add("Beehive", Notebook())
  park.remove(removed)
  _ = park.add("Daisy", Notebook())
  expect park.find(removed) is none
}
