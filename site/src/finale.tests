import test_tabs { css, role }
import ./games { boot_after, careless_moves, childless_autumn, her_moves }
import ./helpers { open_game, open_her_game, question_on }
import ./plain { carriers, gold_number }

with test_tabs

fn patches_alive(boot: Boot) -> Int { all_patches().count(patch => boot.is_alive(patch)) }

test "the twentieth autumn ends in the quilt, with a line and a row for what was kept" {
  boot = boot_after(3, her_moves(3, :end))
  kept = patches_alive(boot)
  tab = open_her_game(3, :settled_autumn(20))
  tab.click("Sew the quilt")
  tab.click("Say goodbye")
  expect tab.texts(css(".finale h2, .verdict")) == [
    "All eleven families live on",
    "After 20 generations, your quilt has {kept} of its 198 patches. The matchmaker alone would have kept just as many.",
  ]

  line = (tab.attribute(css(".yours polyline"), "points") else "").words().list()
  after_ten = patches_alive(boot_after(3, her_moves(3, :spring(11))))
  expect line.size == 21 and line[0] == "40,13" and line[10] == "260,{310 - after_ten * 3 / 2}"

  // Each mouse is the last carrier of as many patches as have its name on the quilt.
  on_quilt = tab.texts(css(".block:not(.lost) .carrier"))
  names = tab.texts(css(".keeper"))
  counts = names.map(name => on_quilt.count(other => other == name))
  expect names.sorted() == boot.staying().map(id => boot.mouse(id).name).sorted()
  expect tab.texts(css("tbody td:last-child")) == counts.map(count => "{count}")
  expect counts == counts.sorted().reversed()
}

test "a boot that empties ends early, and can be tried again" {
  hers = patches_alive(boot_after(3, her_moves(3, :end)))
  tab = open_game(3, childless_autumn + [:end_generation(all_patches())])
  expect tab.texts(css(".finale h2, .verdict")) == [
    "The boot stands empty",
    "The last mouse left in generation 3. The matchmaker alone would have kept {hers}.",
  ]
  expect tab.texts(css(".hers text, .yours text")) == ["Matchmaker {hers}", "You 0"]
  expect tab.is_visible("Nobody is left.")
  tab.click("Try this boot again")
  tab.click("Start again")
  expect tab.is_visible("Spring of generation 1")
    and tab.stored(:local, "boot") == `{"seed":3,"moves":[]}`
}

test "a player who outdoes the matchmaker is told by how much" {
  expect verdict(120, 101, 20)
    .ends_with("That’s 19 more than the matchmaker would have kept alone.")
}

test "a careless game ends with the families that are left, and what each mouse carries" {
  set_time_limit(2m)
  moves = careless_moves(1)
  boot = boot_after(1, moves)
  tab = open_game(1, moves)
  expect tab.texts(css(".finale h2")) == ["8 of the eleven families live on"]

  names = tab.texts(css(".keeper"))
  ids = names.filter_map(name => boot.staying().first_where(id => boot.mouse(id).name == name))
  expect ids.sorted() == boot.staying()
  expect tab.texts(css("tbody td:nth-last-child(2)"))
    == ids.map(id => "{all_patches().count(patch => carriers(boot, patch).has(id))}")
  expect tab.texts(css("tbody td:last-child")) == ids.map(id => "{gold_number(boot, id)}")
}

test "a finished quilt is given up only on purpose" {
  set_time_limit(2m)
  tab = open_her_game(3, :end)
  finished = tab.stored(:local, "boot")
  button = each("Try this boot again", "Find another boot")
  tab.click(button)
  expect tab.stored(:local, "boot") == finished
  tab.click("Cancel")
  expect tab.stored(:local, "boot") == finished and tab.is_visible("All eleven families live on")
  tab.click(button)
  tab.click("Start again")
  expect tab.is_focused(role(:heading, "Spring of generation 1"))
}

test "each way of starting again has its own question" {
  set_time_limit(2m)
  tab = open_her_game(2, :end)
  for (button, title) in [
    ("Try this boot again", "Try this boot again?"),
    ("Find another boot", "Start a new boot?"),
  ] {
    tab.click(button)
    expect question_on(tab) == [title, "These mice and their quilt will be forgotten."]
    tab.click("Cancel")
  }
}
