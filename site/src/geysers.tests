import test_tabs { css, open_tab, role, wait }
import ./fixtures { beehive, open_with }
import ./screen { headline, names }
import ./steps { add_geyser, give_name, press }

with test_tabs

test "a newcomer clears the examples, and watches a geyser until it has a window" {
  tab = open_tab("/")
  tab.click("Remove the examples")
  tab.click("Remove")
  tab.reload()
  tab.click("Add your first geyser")
  give_name(tab, "Daisy")
  press(tab, "Start watching")
  for _ in 0..4 {
    expect tab.count(css(".strip")) == 0
    wait(27m)
    tab.click("It’s erupting!")
    wait(3m)
    tab.click("It has stopped")
  }

  expect names(tab) == ["Daisy"] and headline(tab) == "11:25 AM – 11:29 AM"
}

test "each geyser has its own watch and stopwatch" {
  tab = open_with(beehive())
  tab.click("Start watching")
  tab.click("It’s erupting!")
  add_geyser(tab, "Daisy")
  expect tab.is_visible("Nobody is on watch") and tab.is_visible("Nothing noted yet")
  tab.click("Beehive")
  expect tab.is_visible("Someone is on watch") and tab.is_visible("Erupting now")
}

test "a name has to be given, and not be taken" {
  tab = open_with(beehive())
  tab.click("Add a geyser")
  give_name(tab, "  ")
  expect tab.is_visible("Give the geyser a name.")
  give_name(tab, "beehive")
  expect tab.is_visible("Another geyser has that name.") and names(tab) == ["Beehive"]
}

test "a geyser can be renamed, and is only removed after a yes" {
  tab = open_with(beehive())
  tab.click("More")
  tab.click("Rename this geyser")
  expect tab.value("Name") == "Beehive"
  give_name(tab, "Lion")
  for answer in ["Cancel", "Remove"] {
    expect names(tab) == ["Lion"]
    tab.click("More")
    tab.click("Remove this geyser")
    tab.click(answer)
  }

  expect tab.is_visible("A fresh notebook")
}

test "removing the examples leaves a real geyser alone" {
  tab = open_tab("/")
  tab.click("Start your own")
  give_name(tab, "Daisy")
  expect not tab.is_visible("Remove the examples")
  tab.click("Piper")
  tab.click("Remove the examples")
  tab.click("Remove")
  expect names(tab) == ["Daisy"]
}

test "a form closes if another tab removes its geyser" {
  first = open_with(beehive())
  first.click("Add an eruption")
  second = open_tab("/")
  second.click("More")
  second.click("Remove this geyser")
  second.click("Remove")
  expect first.count(role(:dialog)) == 0 and first.is_visible("A fresh notebook")
}
