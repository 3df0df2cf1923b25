import test_tabs { BrowserTab, css }
import ./boot { Boot, Move }
import ./family { Family }
import ./games { Stop, boot_after, careless_moves, childless_autumn }
import ./helpers { open_careless_game, open_game, open_her_game }
import ./pedigree { Id }

with test_tabs

// The warning's title and then its lines, or nothing if there's no warning.
fn warning_on(tab: BrowserTab) -> List<Text> { tab.texts(css("dialog h2, dialog li")) }

fn has_stretch(boot: Boot, id: Id, family: Family, at: Int) -> Bool {
  ribbon = boot.mouse(id).ribbon
  ribbon.from_mother[at] == family or ribbon.from_father[at] == family
}

const position_labels = "A1 A2 A3 A4 A5 A6 B1 B2 B3 B4 B5 B6 C1 C2 C3 C4 C5 C6"

// What the warning should say, worked out from the ribbons with none of the page's own helpers.
fn warning_for(boot: Boot, leavers: [Id]) -> List<Text> {
  var lines = List<Text>(), carriers = Set<Id>(), total = 0
  for family in Family.all {
    var going = List<Text>(), is_any_left = false
    for at, label in position_labels.words().list() {
      holders = boot.residents.filter(resident => has_stretch(boot, resident.id, family, at))
      leaving = holders.filter(holder => leavers.has(holder.id))
      is_kept = holders.any(holder => {
        not leavers.has(holder.id) and holder.last_generation > boot.generation
      })

      if not is_kept and not leaving.is_empty() {
        going.push(label)
        for holder in leaving { carriers.add(holder.id) }
      } else if not holders.is_empty() {
        is_any_left = true
      }
    }

    if going.is_empty() { continue }
    total += going.size
    listed = if going.size == 18 { "from end to end" } else { going.join(", ") }
    note = if is_any_left { "" } else { " That’s all that is left of the family." }
    lines.push("{family.label} {listed}{note}")
  }

  if total == 0 { return [] }
  var names = leavers.filter(id => carriers.has(id)).map(id => boot.mouse(id).name)
  last = names.pop() else panic("a patch is going with nobody")
  who = if names.is_empty() {
    "{last} is the last carrier"
  } else {
    "{names.join(", ")} and {last} are the last carriers"
  }

  ["{who} of {total} {if total == 1 { "patch" } else { "patches" }}"] + lines
}

// Both autumns have mice who are retiring, and last carriers and others among those who stay.
test "any mouse who moves away is warned of exactly, or else leaves at once" {
  set_time_limit(3m)
  moves = careless_moves(1, each(Stop.autumn(5), :autumn(10)))
  boot = boot_after(1, moves)
  tab = open_game(1, moves)
  for id in boot.staying() {
    tab.click(css("#mouse-{id}"))
    tab.click("Move away: {boot.mouse(id).name}")
    expected = warning_for(boot, [id])
    expect warning_on(tab) == expected
    expect tab.count(css("#mouse-{id}")) == if expected.is_empty() { 0 } else { 1 }
    tab.click(if expected.is_empty() { "Undo" } else { "Not yet" })
  }
}

test "every autumn of a careless game ends with an exact warning, or with nothing to lose" {
  set_time_limit(3m)
  moves = careless_moves(1)
  for at, move in moves {
    if move is not :end_generation(_) { continue }
    boot = boot_after(1, moves[..at])
    tab = open_game(1, moves[..at])
    tab.click(css(".panel-foot .primary"))
    expected = warning_for(boot, boot.retiring())
    expect warning_on(tab) == expected
    expect tab.is_visible("Autumn of generation {boot.generation}") == not expected.is_empty()
    tab.close()
  }
}

test "a mouse with a family's one last patch is said to have all that's left of it" {
  tab = open_careless_game(1, :autumn(10))
  tab.click(css("#mouse-53"))
  tab.click("Move away: Acorn")
  expect warning_on(tab) == [
    "Acorn is the last carrier of 3 patches",
    "Rowan B2 That’s all that is left of the family.",
    "Fern B3",
    "Bluebell C1",
  ]
}

// Six mice retire in this autumn, and just four of them take any patch along.
test "a warning has the patches that retiring mice share, and names each mouse who has any" {
  tab = open_careless_game(1, :autumn(12))
  tab.click("Next spring")
  expect tab.count(css(".mouse.retiring")) == 6 and tab.count(css("dialog .face")) == 4
  expect warning_on(tab) == [
    "Acorn, Midge, Cora and Honey are the last carriers of 6 patches",
    "Rowan B2 That’s all that is left of the family.",
    "Fern B3",
    "Sloe C3, C4, C6",
    "Violet B1",
  ]
}

// This autumn is so crowded that her choice costs patches.
test "the matchmaker's choice of leavers is warned of too" {
  tab = open_her_game(2, :autumn(8))
  tab.click("Choose for me")
  expect warning_on(tab)
    == ["Juno and Midge are the last carriers of 2 patches", "Poppy A4", "Rowan A2"]
  tab.click("Not yet")
  expect tab.is_visible("Help 4 mice move away.")
  tab.click("Choose for me")
  tab.click("Say goodbye")
  expect tab.is_visible("Everyone has a bed.")
}

// Whether the dialog's title is inside the part of the dialog that shows.
fn shows_its_title(tab: BrowserTab) -> Bool {
  (title, frame) = (tab.bounding_box(css("dialog h2")), tab.bounding_box(css("dialog")))
  frame.y <= title.y and title.y + title.height <= frame.y + frame.height
}

test "on a phone, a long warning opens at the names of those who are leaving" {
  set_time_limit(2m)
  tab = open_game(1, childless_autumn)
  tab.resize(360, 640)
  tab.click("Next spring")
  expect shows_its_title(tab)
}

test "in any window, a warning opens at its title, and Enter sends nobody away" {
  set_time_limit(5m)
  moves = careless_moves(1)
  var warnings = 0
  for at, move in moves {
    if move is not :end_generation([_, ..]) { continue }
    warnings += 1
    tab = open_game(1, moves[..at])
    saved = tab.stored(:local, "boot")
    for (width, height) in [(320, 480), (740, 360), (1280, 800)] {
      tab.resize(width, height)
      tab.click(css(".panel-foot .primary"))
      expect shows_its_title(tab)
      tab.press("enter")
      tab.press("escape")
      expect tab.stored(:local, "boot") == saved
    }

    tab.close()
  }

  expect warnings >= 10
}

const certain_loss = "No mouse who’s staying has what’s listed here. Once this generation ends, it’s gone from the quilt for good."
const avoidable_loss = "No mouse who’s staying has what’s listed here. Once this generation ends, whatever a supper hasn’t kept is lost."
const supper_terms = "A supper costs 2 crumbs, and you have 3. A mouse who’s served one needs a bed. Choose “Not yet” to go back and serve it."

test "a warning about Perkin says that a supper for Bea would keep his patch, and it does" {
  tab = open_her_game(1, :autumn(6))
  tab.click("Move away: Perkin")
  expect warning_on(tab) == ["Perkin is the last carrier of 1 patch", "Rowan B5"]
  expect tab.texts(css("dialog p")) == [
    avoidable_loss,
    "Bea has it too, but is retiring.",
    "A supper for Bea would keep 1 patch.",
    supper_terms,
  ]

  expect tab.texts(css("dialog button")) == ["Not yet", "Say goodbye"]
  tab.click("Not yet")
  tab.click("Supper for Bea")
  tab.click("Move away: Perkin")
  expect tab.count(css("dialog")) == 0 and not tab.texts(css(".mouse .name")).has("Perkin")
}

test "with no crumbs, a warning names the retiring mouse who has the patch, and offers no supper" {
  tab = open_her_game(1, :autumn(4))
  tab.click("Move away: Tilly")
  expect warning_on(tab) == ["Tilly is the last carrier of 1 patch", "Rowan C5"]
  expect tab.texts(css("dialog p")) == [certain_loss, "Bram has it too, but is retiring."]
}

test "the warning that ends a generation says what each supper would keep" {
  tab = open_her_game(1, :autumn(6))
  tab.click("Choose for me")
  tab.click("Next spring")
  expect warning_on(tab)[0] == "Bea, Fitz and Nettle are the last carriers of 12 patches"
  expect tab.texts(css("dialog p")) == [
    avoidable_loss,
    "A supper for Bea would keep 11 patches.",
    "A supper for Fitz would keep 3 patches.",
    "A supper for Nettle would keep 1 patch.",
    supper_terms,
  ]
}

// Tries a supper for every mouse in the boot, and sees how much less the leavers would then take.
fn suppers_that_help(boot: Boot, leavers: [Id]) -> List<Text> {
  var lines = List<Text>()
  for resident in boot.residents {
    var fed = copy boot
    fed.play(:serve_supper(resident.id)) catch _ { continue }
    kept = boot.at_stake(leavers).size - fed.at_stake(leavers.filter(id => id != resident.id)).size
    name = boot.mouse(resident.id).name
    if kept > 0 {
      lines.push("A supper for {name} would keep {wording.patches(kept)}.")
    }
  }

  lines
}

fn retiring_with(boot: Boot, leavers: [Id]) -> List<Text> {
  going = boot.at_stake(leavers)
  boot.retiring().filter(id => not leavers.has(id)).filter_map(id => {
    count = going.count(patch => has_stretch(boot, id, patch.family, patch.position))
    what = if going.size == 1 { "it" } else { "{count} of them" }
    if count == 0 {
      none
    } else {
      some("{boot.mouse(id).name} has {what} too, but is retiring.")
    }
  })
}

test "in careless games, a warning offers just the suppers that help, or else is certain" {
  set_time_limit(5m)

  // Some kinds are rare, so this goes through many games, and opens the first four of each kind.
  var kinds = Map<(Bool, Bool, Bool), Int>()
  for seed in 1..16 {
    moves = careless_moves(seed)
    for at, move in moves {
      if move is not :move_away([_], [_, ..]) | :end_generation([_, ..]) { continue }
      boot = boot_after(seed, moves[..at])
      leavers = if move is :move_away(ids, _) { ids } else { boot.retiring() }
      (others, suppers) = (retiring_with(boot, leavers), suppers_that_help(boot, leavers))
      ends_generation = move is :end_generation(_)
      if not ends_generation and others.is_empty() { continue }
      edit seen = kinds.get_or_insert((ends_generation, boot.pantry >= 2, suppers.is_empty()), 0)
      seen += 1
      if seen > 4 { continue }

      tab = open_game(seed, moves[..at])
      if ends_generation {
        tab.click(css(".panel-foot .primary"))
      } else {
        tab.click(css("#mouse-{leavers[0]}"))
        tab.click("Move away: {boot.mouse(leavers[0]).name}")
      }

      expected: List<Text> = if suppers.is_empty() {
        ["{certain_loss}"] + others
      } else {
        terms = supper_terms.replace("have 3", "have {boot.pantry}")
        ["{avoidable_loss}"] + others + suppers + [terms]
      }

      expect tab.texts(css("dialog p")) == expected
      tab.close()
    }
  }

  // Both warnings came with an offer, with no crumbs, and with only mice who'd had their supper.
  expect kinds.size == 6
}
