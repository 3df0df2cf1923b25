// What the tests of the page share.
import json
import test_tabs { BoundingBox, BrowserTab, css, open_blank_tab }
import ./boot { Move }
import ./games {
  Stop, boot_after, careless_moves, her_moves, nest_of, poppy, quiet_year, rowan, yew,
}
import ./playthrough { Diary }

// Opens the page on a saved game.
pub fn open_game(seed: Int, moves: List<Move> = [], has_touch: Bool = false) -> BrowserTab {
  tab = open_blank_tab()
  if has_touch { tab.add_touch_screen() }
  tab.store(:local, "boot", json.encode(Diary { seed, moves }))
  tab.visit("/")
  tab
}

pub fn open_her_game(seed: Int, stop: Stop, has_touch: Bool = false) -> BrowserTab {
  open_game(seed, her_moves(seed, stop), has_touch: has_touch)
}

pub fn open_careless_game(seed: Int, stop: Stop) -> BrowserTab {
  open_game(seed, careless_moves(seed, stop))
}

pub fn is_inside(inner: BoundingBox, outer: BoundingBox) -> Bool {
  outer.x <= inner.x
    and outer.y <= inner.y
    and inner.x + inner.width <= outer.x + outer.width
    and inner.y + inner.height <= outer.y + outer.height
}

pub fn open_card(tab: BrowserTab, name: Str) { tab.click(css(".mouse[aria-label={name}]")) }

pub fn make_match(tab: BrowserTab, couple: Str, pups: Int) {
  if tab.count(css("[aria-label='Match {couple}']")) == 0 { tab.click(css(".ranking + button")) }
  tab.click("Match {couple}")
  if pups == 1 { tab.click("Fewer pups for {couple}") }
  for _ in 2..pups { tab.click("More pups for {couple}") }
}

// Opens a mouse's card from "Their last spring".
pub fn pick_elder(tab: BrowserTab, name: Str) {
  tab.click(css(".elders [aria-label^='Last spring for {name},']"))
}

// The title and the words of the question that is open, if there is one.
pub fn question_on(tab: BrowserTab) -> List<Text> { tab.texts(css("dialog :is(h2, p)")) }

// Presses the button and accepts any warning. Returns how many patches the warning was about.
pub fn press_and_accept(tab: BrowserTab, target: Str) -> ignorable Int {
  tab.click(target)
  titles = tab.texts(css("dialog h2"))
  words = (titles.first() else return 0).words().list()
  tab.click("Say goodbye")
  words[words.size - 2].to_int() else panic("the warning has no number")
}

// Poppy and Rowan have Pip and Bram, and then Pip has two pups with Yew. So this spring has
// parents, siblings, and an uncle and his niece, Bram and Mabel.
pub fn third_spring() -> BrowserTab {
  first = [Move.plan([nest_of(poppy, rowan, 2)])] + quiet_year
  doe = if boot_after(1, first).mouse(11).sex == :doe { 11 } else { 12 }
  open_game(1, first + [Move.plan([nest_of(doe, yew, 2)])] + quiet_year)
}

// Bea, Fitz and Nettle are in their last spring, with 27 last chances. Bea and Fitz share eight of
// them, so two nests could save the same patches.
pub fn sixth_spring() -> BrowserTab { open_her_game(1, :spring(6)) }

// The matchmaker plays three generations, and then two springs are skipped. That leaves eight
// families with nothing but last chances.
pub fn neglected_spring() -> BrowserTab {
  var moves = her_moves(1, :spring(4))
  for _ in 0..2 {
    moves.push(:welcome_litters)
    boot = boot_after(1, moves)
    moves.push(:end_generation(boot.at_stake(boot.retiring())))
  }

  open_game(1, moves)
}

// The matchmaker's game up to that spring, and then a press of "Match for me".
pub fn matched_spring(seed: Int, generation: Int) -> BrowserTab {
  tab = open_her_game(seed, :spring(generation))
  tab.click("Match for me")
  tab
}

pub fn forecast_on(tab: BrowserTab) -> Text { tab.texts(css(".forecast > *")).join(", ") }

pub fn is_forecast_in_view(tab: BrowserTab, height: Int) -> Bool {
  box = tab.bounding_box(css(".forecast"))
  box.y >= 0.0 and box.y + box.height <= F64(height)
}

pub fn family_chances_on(tab: BrowserTab) -> List<Text> { tab.texts(css(".family-chances li")) }
