import test_tabs { BrowserTab, css }
import ./family { Family }
import ./games { boot_after, careless_moves }
import ./helpers { carriers, open_game, pick_elder }
import ./ribbon { patches_of, position_label }
import ./wording

with test_tabs

// Skips the spring, serves no supper and moves nobody, and sees what's missing.
fn lost_by_waiting(boot: Boot) -> List<Patch> {
  var later = copy boot
  later.play(:plan([]))
  later.play(:welcome_litters)
  later.play(:end_generation(all_patches()))
  all_patches().filter(patch => boot.is_alive(patch) and not later.is_alive(patch))
}

// Each patch that the open card lists as shared, after the line that says with whom.
fn shares_on(tab: BrowserTab) -> List<Text> {
  var found = List<Text>(), with_whom = ""
  for line in tab.texts(css(".shares :is(p, li)")) {
    if line.strip_prefix("Shared only with ") is some(rest) {
      with_whom = rest.cut_text(", who").0
      continue
    }

    for patch in all_patches() {
      places = line.strip_prefix("{patch.family.label} ") else continue
      if places == "from end to end" or places.contains(position_label(patch.position)) {
        found.push("{patch.label()}: {with_whom}")
      }
    }
  }

  found.sorted()
}

test "every spring of a careless game points out just what waiting would lose, and who has it" {
  set_time_limit(5m)
  moves = careless_moves(1)
  var families_named = 0, most_carriers = 0
  for at, move in moves {
    // The nests have been planned, which makes no patch safe yet.
    if move is not :welcome_litters { continue }
    boot = boot_after(1, moves[..at])
    lost = lost_by_waiting(boot)
    tab = open_game(1, moves[..at])

    ids = boot.staying().filter(id => lost.any(patch => carriers(boot, patch).has(id)))
    buttons = tab.texts(css(".elders button"))
    expect buttons.size == ids.size
    for place, id in ids {
      name = boot.mouse(id).name
      own = lost.count(patch => carriers(boot, patch) == [id])
      shared = lost.filter(patch => carriers(boot, patch).has(id) and carriers(boot, patch) != [id])
      var label = copy name
      if own > 0 { label.add(" {own}") }
      if shared.size > 0 { label.add(" {shared.size} shared") }
      expect buttons[place] == label

      pick_elder(tab, name)
      expect not tab.has_text(css(".mouse-card"), "also carried by another mouse")
      var shares = List<Text>()
      for patch in shared {
        others = carriers(boot, patch).filter(other => other != id)
        shares.push("{patch.label()}: {wording.list(others.map(other => boot.mouse(other).name))}")
        most_carriers = max(most_carriers, others.size + 1)
      }

      expect shares_on(tab) == shares.sorted()
      tab.click("Close the card")
    }

    words = tab.texts(css(".last-chances p")).join(" ")
    expect if lost.is_empty() { words == "" } else { words.starts_with("{lost.size} patch") }
    for family in Family.all {
      left = patches_of(family).filter(patch => boot.is_alive(patch))
      is_ending = not left.is_empty() and left.all(patch => lost.has(patch))
      expect words.contains(family.label) == is_ending
      if is_ending { families_named += 1 }
    }

    tab.close()
  }

  expect families_named > 0 and most_carriers >= 3
}
