import test_tabs { BrowserTab, css, open_tab, role }
import ./games {
  Stop, boot_after, careless_moves, childless_autumn, her_moves, quiet_year, two_quiet_years,
}
import ./helpers { matched_spring, open_game, open_her_game, press_and_accept, sixth_spring }
import ./plain { gold_number }

with test_tabs

// Violet, Clover and Burdock have had no pups, and the other founders have had two each.
fn open_first_autumn() -> BrowserTab { open_her_game(1, :autumn(1)) }

test "spring can't come until enough mice have moved away" {
  tab = open_first_autumn()
  expect tab.texts(css(".bed-count .words > *"))
    == ["Help 3 mice move away.", "10 does and 9 bucks, for 16 beds"]
  expect tab.count(css(".mouse.waiting")) == 3 and tab.is_disabled("Next spring")
  tab.click("Move away: Pip")
  expect tab.texts(css(".bed-count .words > *"))
    == ["Help 2 mice move away.", "9 does and 9 bucks, for 16 beds"]
  tab.click("Choose for me")
  expect tab.count(css(".mouse.in_bed")) == 16 and tab.count(css(".mouse")) == 16
  tab.click("Next spring")
  expect tab.is_focused(role(:heading, "Spring of generation 2"))
}

test "once everyone has a bed, the pups and the news replace the list, until that's undone" {
  tab = matched_spring(1, 1)
  tab.click("Welcome 8 pups")
  expect tab.texts(css(".sign")) == ["No bed yet"]
  expect tab.texts(css(".mouse.waiting .name")) == ["Tuck", "Wren", "Alfie"]

  tab.click("Choose for me")
  expect tab.count(css(".sign")) == 0 and tab.texts(css(".panel h3")) == ["This year’s pups"]
  expect tab.texts(css(".rows strong")).join(" ") == "Pip Bram Mabel Otto Tansy Tuck Wren Alfie"
  expect tab.texts(css(".rows .new")) == List.filled(8, "new")
  expect tab.texts(css(".panel .gone")) == ["Poppy, Rowan and Primrose moved away."]

  tab.click("Undo")
  expect tab.texts(css(".sign")) == ["No bed yet"] and tab.count(css(".panel .gone")) == 0
  expect tab.texts(css(".panel h3")) == ["Who could move away easiest to spare first"]
}

test "the last carriers are at the bottom of the list, with what they'd take away" {
  tab = open_first_autumn()
  expect tab.texts(css("ol strong"))[16..] == ["Violet", "Clover", "Burdock"]
  expect tab.texts(css("ol .gold")) == ["18", "18", "18"]
  expect tab.texts(css("ol small"))[18] == "buck, 2 springs left"
}

test "a last carrier stays unless the warning is accepted, and undo brings her back" {
  set_time_limit(2m)
  tab = open_first_autumn()
  tab.click("Move away: Clover")
  expect tab.texts(css("dialog h2")) == ["Clover is the last carrier of 18 patches"]
  expect tab.texts(css("dialog li"))
    == ["Clover from end to end That’s all that is left of the family."]
  tab.click("Not yet")
  tab.click("Move away: Clover")
  tab.press("escape")
  expect tab.count(css(".mouse")) == 19 and tab.is_disabled("Undo")

  tab.click("Move away: Clover")
  tab.click("Say goodbye")
  expect tab.count(css(".mouse")) == 18 and tab.count(css(".pennant.faded")) == 1
  tab.reload()
  tab.click("Undo")
  expect tab.count(css(".mouse")) == 19 and tab.count(css(".pennant.faded")) == 0
}

test "there's a warning before last carriers retire, which leaves out one who's had supper" {
  tab = open_game(1, childless_autumn)
  expect tab.count(css(".mouse.retiring")) == 11 and tab.is_visible("The boot will be empty.")
  tab.click("Supper for Yew")
  expect tab.texts(css(".mouse.in_bed .name")) == ["Yew"]
  expect tab.is_visible("There can be no more pups without a doe and a buck.")
  tab.click("Next spring")
  expect tab.has_text(css("dialog h2"), "Clover and Burdock are the last carriers of 180 patches")
  expect tab.count(css("dialog li")) == 10 and not tab.has_text(css("dialog"), "Yew")
  tab.click("Say goodbye")
  expect tab.texts(css(".mouse .name")) == ["Yew"]
}

test "a warning is withdrawn when another tab changes the boot" {
  tab = open_first_autumn()
  tab.click("Move away: Clover")
  open_tab("/").click("Move away: Pip")
  expect tab.count(css("dialog")) == 0 and tab.count(css(".mouse")) == 18
}

test "a double click sends one mouse away, and doesn't answer a warning" {
  tab = open_first_autumn()
  tab.double_click("Move away: Pip")
  expect tab.count(css(".mouse")) == 18
  tab.double_click("Move away: Clover")
  expect tab.count(css(".mouse")) == 18 and tab.count(css("dialog")) == 1
}

// This autumn has both lists, with last carriers in each.
test "each mouse's gold number is right, in the boot and in autumn's lists" {
  set_time_limit(2m)
  moves = careless_moves(1, :autumn(5))
  boot = boot_after(1, moves)
  tab = open_game(1, moves)
  for resident in boot.residents {
    count = gold_number(boot, resident.id)
    expect tab.texts(css("#mouse-{resident.id} .gold-badge"))
      == if count == 0 { [] } else { ["{count}"] }
  }

  for (list, ids) in [(".retirees", boot.retiring()), ("ol.rows", boot.staying())] {
    last_carriers = ids.filter(id => gold_number(boot, id) > 0)
    names = tab.texts(css("{list} li:has(.gold) strong"))
    counts = tab.texts(css("{list} .gold"))
    expect counts.has("1")
    expect List.filled_by(names.size, at => "{names[at]} {counts[at]}").sorted()
      == last_carriers.map(id => "{boot.mouse(id).name} {gold_number(boot, id)}").sorted()
  }
}

// Three mice are retiring. Below them is the list of who could move away, or else of the pups.
test "on a phone, every row has its ribbon, lined up with the others and larger than in the boot" {
  set_time_limit(2m)
  moves = her_moves(1, each(Stop.autumn(6), :settled_autumn(6)))
  boot = boot_after(1, moves)
  tab = open_game(1, moves)
  tab.resize(each(320, 480), 700)
  first = tab.bounding_box(css(".retirees li:first-child .ribbon"))
  expect first.width > 260.0 and first.height > 24.0
  for list in [".retirees", ".rows:not(.retirees)"] {
    expect tab.count(css("{list} > li")) > 0
    for row in 1..=tab.count(css("{list} > li")) {
      box = tab.bounding_box(css("{list} > li:nth-child({row}) .ribbon"))
      expect box.x == first.x and box.width == first.width
    }
  }

  expect tab.count(css(".retirees .ribbon")) == boot.retiring().size
  expect not tab.overflows_horizontally(css("html"))
}

fn outcome_on(tab: BrowserTab) -> List<Text> { tab.texts(css(".outcome")) }

test "autumn says what the pups got and what was forecast, whatever is done afterward" {
  set_time_limit(2m)
  tab = sixth_spring()
  expect outcome_on(tab) == []
  tab.click("Match for me")
  tab.click("Welcome 8 pups")
  said: List<Text> = ["The pups got 15 of the 27 last chances. The forecast was 14.3."]
  expect outcome_on(tab) == said
  for button in ["Supper for Bea", "Choose for me", "Undo"] {
    press_and_accept(tab, button)
    expect outcome_on(tab) == said
  }

  tab.reload()
  expect outcome_on(tab) == said
  tab.click(css(".mouse:last-of-type"))
  expect tab.count(css(".mouse-card")) == 1 and outcome_on(tab) == said
}

test "pups who have moved away still count" {
  tab = open_game(1, two_quiet_years)
  tab.click("Match Poppy & Rowan")
  tab.click("Welcome 2 pups")
  tab.click("Welcome the pups")
  for id in [11, 12] {
    expect outcome_on(tab) == ["The pups got 36 of the 198 last chances. The forecast was 36.0."]
    tab.click(css("#mouse-{id}"))
    press_and_accept(tab, css(".mouse-card header .small"))
  }

  expect tab.count(css(".mouse")) == 11
  expect outcome_on(tab) == ["The pups got 36 of the 198 last chances. The forecast was 36.0."]
}

test "a skipped spring saves nothing, and one with no last chances has nothing to tell" {
  expect outcome_on(open_game(1, quiet_year + [:welcome_litters])) == []
  expect outcome_on(open_game(1, childless_autumn))
    == ["With no pups, you saved 0 of the 198 last chances. The forecast was 0.0."]
}
