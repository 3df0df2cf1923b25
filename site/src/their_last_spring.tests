import test_tabs { BrowserTab, css, role }
import ./boot { Boot }
import ./family { Family }
import ./games { boot_after, careless_moves, quiet_year }
import ./helpers { open_card, open_game, open_her_game, pick_elder, sixth_spring }
import ./plain { carriers, gold_number }
import ./ribbon { Patch, all_patches, patches_of, position_label }
import ./wording

with test_tabs

test "last carriers are pointed out in their last spring, and not before" {
  tab = open_game(1, quiet_year)
  expect tab.count(css(".elders button")) == 0
  tab.click("Skip this spring")
  tab.click("Skip it")
  tab.click("Next spring")
  expect tab.count(css(".elders button")) == 11
  pick_elder(tab, "Sloe")
  expect tab.is_visible("Founder · buck, 1 spring left")
}

test "late in a game, each last carrier in its last spring is pointed out with its number" {
  moves = careless_moves(1, :spring(6))
  boot = boot_after(1, moves)
  elders = boot.residents
    .filter(resident => resident.last_generation == boot.generation)
    .map(resident => "{boot.mouse(resident.id).name} {gold_number(boot, resident.id)}")
  expect elders == ["Tuck 1", "Ned 0", "Cobb 0", "Bea 2", "Wilf 1", "Jem 0"]
  tab = open_game(1, moves)
  expect tab.texts(css(".elders button"))
    == ["Tuck 1 1 shared", "Cobb 2 shared", "Bea 2 2 shared", "Wilf 1 1 shared"]
  expect tab.texts(css(".elders .gold")) == ["1", "2", "1"]
}

test "spring points out two families that only Alfie and Wren have, before they both retire" {
  tab = open_her_game(3, :spring(4))
  expect tab.texts(css(".elders button")) == ["Pip 1", "Alfie 36 shared", "Wren 36 shared"]
  expect tab.texts(css(".elders .gold")) == ["1"]
  expect tab.texts(css(".last-chances p")) == [
    "37 patches are on their last chance, with no carrier staying past this autumn.",
    "That includes all that is left of the Bluebell and Sloe families.",
  ]

  pick_elder(tab, "Alfie")
  expect not tab.has_text(css(".mouse-card"), "also carried by another mouse")
  expect tab.texts(css(".shares :is(h3, p, li)")) == [
    "Last chance for 36 shared patches",
    "Shared only with Wren, who also retires this autumn:",
    "Bluebell from end to end",
    "Sloe from end to end",
  ]
}

test "a mouse's shared patches are shown beside its gold number, and each is counted once" {
  tab = sixth_spring()
  expect tab.texts(css(".elders button")) == ["Bea 8 8 shared", "Fitz 7 8 shared", "Nettle 4"]
  expect tab.texts(css(".elders .gold")) == ["8", "7", "4"]
  expect tab.texts(css(".last-chances p"))
    == ["27 patches are on their last chance, with no carrier staying past this autumn."]

  pick_elder(tab, "Bea")
  expect tab.is_visible("Last carrier of 8 patches")
  expect tab.texts(css(".shares :is(h3, p, li)")) == [
    "Last chance for 8 shared patches",
    "Shared only with Fitz, who also retires this autumn:",
    "Poppy C6",
    "Primrose A2, A3, A4, B3, C4, C5, C6",
  ]
}

test "a retiring mouse isn't pointed out if younger mice have all of its patches" {
  tab = open_her_game(1, :spring(4))
  expect tab.texts(css(".elders button")) == ["Bram 2"]
  for name in ["Wren", "Alfie"] {
    open_card(tab, name)
    expect tab.has_text(css(".mouse-card header"), "1 spring left")
    expect tab.has_text(css(".mouse-card"), "also carried by another mouse")
    expect tab.count(css(".shares")) == 0
  }
}

test "a screen reader hears each mouse's numbers in its last spring" {
  tab = sixth_spring()
  tab.click("Match Nettle & Fitz")
  for label in [
    "Last spring for Bea, last carrier of 8 patches, 8 shared",
    "Last spring for Fitz, last carrier of 7 patches, 8 shared, has a nest",
    "Last spring for Nettle, last carrier of 4 patches, has a nest",
  ] {
    expect tab.is_visible(role(:button, label))
  }

  other = open_her_game(3, :spring(4))
  expect other.is_visible(role(:button, "Last spring for Pip, last carrier of 1 patch"))
  expect other.is_visible(role(:button, "Last spring for Alfie, 36 shared"))
}

// Skips the spring, serves no supper and moves nobody, and sees what's missing.
fn lost_by_waiting(boot: Boot) -> List<Patch> {
  var later = copy boot
  later.play(:plan([]))
  later.play(:welcome_litters)
  later.play(:end_generation(all_patches()))
  all_patches().filter(patch => boot.is_alive(patch) and not later.is_alive(patch))
}

// Each patch that the open card lists as shared, after the line that says with whom.
fn shares_on(tab: BrowserTab) -> List<Text> {
  var found = List<Text>(), with_whom = ""
  for line in tab.texts(css(".shares :is(p, li)")) {
    if line.strip_prefix("Shared only with ") is some(rest) {
      with_whom = rest.cut_text(", who").0
      continue
    }

    for patch in all_patches() {
      positions = line.strip_prefix("{patch.family.label} ") else continue
      if positions == "from end to end" or positions.contains(position_label(patch.position)) {
        found.push("{patch.label()}: {with_whom}")
      }
    }
  }

  found.sorted()
}

test "every spring of a careless game points out just what waiting would lose, and who has it" {
  set_time_limit(5m)
  moves = careless_moves(1)
  var families_named = 0, most_carriers = 0
  for at, move in moves {
    // The nests have been planned, which makes no patch safe yet.
    if move is not :welcome_litters { continue }
    boot = boot_after(1, moves[..at])
    lost = lost_by_waiting(boot)
    tab = open_game(1, moves[..at])

    ids = boot.staying().filter(id => lost.any(patch => carriers(boot, patch).has(id)))
    buttons = tab.texts(css(".elders button"))
    expect buttons.size == ids.size
    for row, id in ids {
      name = boot.mouse(id).name
      gold = lost.count(patch => carriers(boot, patch) == [id])
      shared = lost.filter(patch => carriers(boot, patch).has(id) and carriers(boot, patch) != [id])
      var label = copy name
      if gold > 0 { label.add(" {gold}") }
      if shared.size > 0 { label.add(" {shared.size} shared") }
      expect buttons[row] == label

      pick_elder(tab, name)
      expect not tab.has_text(css(".mouse-card"), "also carried by another mouse")
      var shares = List<Text>()
      for patch in shared {
        others = carriers(boot, patch).filter(other => other != id)
        shares.push("{patch.label()}: {wording.list(others.map(other => boot.mouse(other).name))}")
        most_carriers = max(most_carriers, others.size + 1)
      }

      expect shares_on(tab) == shares.sorted()
      tab.click("Close the card")
    }

    words = tab.texts(css(".last-chances p")).join(" ")
    expect if lost.is_empty() { words == "" } else { words.starts_with("{lost.size} patch") }
    for family in Family.all {
      left = patches_of(family).filter(patch => boot.is_alive(patch))
      is_ending = not left.is_empty() and left.all(patch => lost.has(patch))
      expect words.contains(family.label) == is_ending
      if is_ending { families_named += 1 }
    }

    tab.close()
  }

  expect families_named > 0 and most_carriers >= 3
}
