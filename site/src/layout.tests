// What fits, and what stays in sight, on every kind of screen and in windows of many sizes.
import test_tabs { BoundingBox, BrowserTab, css, role, wait }
import ./boot { Move }
import ./food { Nest }
import ./games {
  Stop, bluebell, childless_autumn, fern, her_moves, nest_of, poppy, rowan, teasel, two_quiet_years,
  yew,
}
import ./helpers { is_inside, open_card, open_game, open_her_game }

with test_tabs

// Each kind of thing that the page shows, with its longest words. No name is wider than Primrose.
type Screen =
  | first_spring
  | longest_forecast
  | card_with_places
  | crowded_autumn
  | card_of_a_stayer
  | card_of_a_retiree
  | last_autumn
  | ending

fn open_screen(screen: Screen, has_touch: Bool) -> BrowserTab {
  moves: List<Move> = match screen {
    :first_spring => []
    :longest_forecast | :card_with_places => two_quiet_years + [Move.plan(three_full_nests)]
    :crowded_autumn => her_moves(1, :autumn(6))
    :card_of_a_stayer => her_moves(1, :autumn(1))
    :card_of_a_retiree => childless_autumn
    :last_autumn => her_moves(1, :settled_autumn(20))
    :ending => her_moves(1, :end)
  }

  tab = open_game(1, moves, has_touch: has_touch)
  if screen is :card_with_places | :card_of_a_stayer | :card_of_a_retiree {
    open_card(tab, "Primrose")
  }

  tab
}

const three_full_nests: List<Nest> = [
  nest_of(poppy, rowan, 4),
  nest_of(fern, yew, 4),
  nest_of(bluebell, teasel, 4),
]

test "on a small phone, each season fits, and its buttons are in the panel at their full height" {
  set_time_limit(2m)

  // Between them, these have every label that the season's buttons can have.
  stop = each(Stop.spring(1), :matched_spring(1), :autumn(1), :settled_autumn(20), :end)
  tab = open_her_game(1, stop, has_touch: true)
  for (width, height) in [(320, 568), (360, 640)] {
    tab.resize(width, height)
    expect not tab.overflows_horizontally(css("html"))
    if stop == :end { continue }
    for button in tab.bounding_boxes(css(".panel-foot button")) {
      expect is_inside(button, tab.bounding_box(css(".panel"))) and button.height == 44.0
    }
  }
}

// Whether nothing is too wide for the page, or for its part of the panel.
fn fits(tab: BrowserTab) -> Bool {
  not tab.overflows_horizontally(css("html, .panel > *, .mouse-card header .words"))
}

test "at any width, nothing on any screen is too wide for the page or for its part of the panel" {
  set_time_limit(5m)
  screen = each(Screen.all)
  has_touch = each(false, true)
  tab = open_screen(screen, has_touch)

  // These tests' browser has no scroll bars, so 305 stands for a window of 320 that has one. The
  // rest are phones, and the narrowest window that gets each layout.
  for width in [if has_touch { 320 } else { 305 }, 360, 369, 390, 401, 481, 577, 993, 1153] {
    tab.resize(width, 600)
    expect fits(tab)
  }
}

// These screens have other mice and other numbers than those above. A touch screen has larger
// buttons, so a page can fit without one and not with one.
test "the middle and the end of another game fit a small phone too" {
  set_time_limit(2m)
  stop = each(Stop.matched_spring(12), :autumn(12), :end)
  tab = open_her_game(2, stop, has_touch: each(false, true))
  for width in [320, 340] {
    tab.resize(width, 700)
    expect fits(tab)
  }
}

test "a last chance for every patch, and a supper for every founder, fit a small phone" {
  set_time_limit(2m)
  tab = open_game(1, two_quiet_years)
  tab.resize(320, 600)
  expect tab.has_text(css(".last-chances"), "198 patches")
    and not tab.overflows_horizontally(css("html"))
  for button in ["Skip this spring", "Skip it", "Next spring"] { tab.click(button) }
  expect tab.count(css(".suppers b")) == 11 and not tab.overflows_horizontally(css("dialog"))
}

// Whether all of it is in the window, and is neither behind the season's buttons nor cut off by a
// box that it's in.
fn is_in_sight(tab: BrowserTab, selector: Str, width: Int, height: Int) -> Bool {
  box = tab.bounding_box(css(selector))
  window = BoundingBox { x: 0.0, y: 0.0, width: F64(width), height: F64(height) }
  frames = boxes_of(tab, ":is(.panel-body, .scene, .data-table):has({selector})")
  covers = boxes_of(tab, ".panel-foot:not(:has({selector}))")
  is_inside(box, window)
    and frames.all(frame => is_inside(box, frame))
    and not covers.any(cover => cover.overlaps(box))
}

fn boxes_of(tab: BrowserTab, selector: Str) -> List<BoundingBox> {
  if tab.is_visible(css(selector)) { tab.bounding_boxes(css(selector)) } else { [] }
}

fn scroll_to_top(tab: BrowserTab) {
  tab.scroll_by(css("h1"), 0.0, -9000.0)
  expect tab.bounding_box(css("html")).y == 0.0
}

test "on a phone or a tablet, a tap on a mouse brings the name on its card into sight" {
  set_time_limit(2m)
  (stop, name) = each((Stop.spring(6), "Wilf"), (Stop.autumn(6), "Sid"))
  tab = open_her_game(2, stop, has_touch: true)
  for (width, height) in [(390, 664), (320, 568), (360, 640), (375, 667), (768, 950)] {
    tab.resize(width, height)
    scroll_to_top(tab)
    tab.tap(role(:button, name))
    expect tab.texts(css("#picked")) == [name] and is_in_sight(tab, "#picked", width, height)
    tab.press("escape")
  }
}

// Presses the key until the target has the focus, and expects to see each control on the way. The
// quilt and the table take the focus too, but can be taller than the window.
fn walk_to(tab: BrowserTab, target: Str, key: Str, width: Int, height: Int) {
  for _ in 0..100 {
    tab.press(key)
    if tab.count(css(":focus:is(button, summary, a, input, select)")) == 1 {
      expect is_in_sight(tab, ":focus", width, height)
    }

    if tab.is_focused(target) { return }
  }

  panic("{key} never reached {target}")
}

// These pups make the autumn's lists longer than the window.
test "Tab and Shift+Tab show each mouse's button in a crowded autumn" {
  set_time_limit(5m)
  (width, height) = each((960, 950), (900, 700), (911, 512), (390, 664))
  tab = open_her_game(2, :matched_spring(6))
  tab.resize(width, height)
  scroll_to_top(tab)
  tab.press_in("Welcome 8 pups", "enter")
  walk_to(tab, "Move away: Winnie", "tab", width, height)
  walk_to(tab, "Choose for me", "tab", width, height)
  walk_to(tab, "Supper for Wilf", "shift+tab", width, height)
}

test "in a low window, Tab shows each match and each place" {
  set_time_limit(2m)
  tab = open_her_game(2, :spring(6))
  tab.resize(1280, 560)
  tab.focus(role(:button, "Flo"))
  for button in ["Match Bea & Monty", "Match Kit & Hob", "Match for me"] {
    walk_to(tab, button, "tab", 1280, 560)
  }

  tab.press("enter")
  scroll_to_top(tab)
  tab.press_in(role(:button, "Wilf"), "enter")
  walk_to(tab, "Take Linus’s place", "tab", 1280, 560)
}

// A small window for each layout, with the panel below the boot and beside it.
const small_windows = [(320, 500, true), (1024, 500, false)]

test "on every screen, each control that Tab or Shift+Tab reaches is in sight" {
  set_time_limit(5m)
  screen = each(Screen.all)
  (width, height, has_touch) = each(small_windows)
  tab = open_screen(screen, has_touch)
  tab.resize(width, height)

  // Every season has the same controls above its last mouse, so one season goes through those.
  first = if screen is :first_spring | :ending { "Patches" } else { css(".mouse:last-of-type") }
  last = if screen != :ending {
    "Look back"
  } else if has_touch {
    "Sort by"
  } else {
    css("th:last-child button")
  }

  tab.focus(first)
  walk_to(tab, last, "tab", width, height)
  walk_to(tab, first, "shift+tab", width, height)
}

test "however a card is opened, and however far the page has scrolled, its name is in sight" {
  set_time_limit(5m)
  (width, height, has_touch) = each(small_windows[..] + [(480, 720, false), (768, 1000, true)])
  (screen, opener) = each(
    (Screen.longest_forecast, ".mouse:last-of-type"),
    (Screen.longest_forecast, ".elders button:last-child"),
    (Screen.card_with_places, ".mouse:first-of-type"),
    (Screen.crowded_autumn, ".mouse:last-of-type"),
  )

  tab = open_screen(screen, has_touch)
  tab.resize(width, height)
  for scrolled in [0.0, 150.0, 9000.0] {
    for uses_keys in [false, true] {
      scroll_to_top(tab)
      tab.scroll_by(css(".panel-body"), 0.0, scrolled)
      if uses_keys { tab.press_in(css(opener), "enter") } else { tab.click(css(opener)) }
      expect is_in_sight(tab, "#picked", width, height)
      if screen == :card_with_places { open_card(tab, "Primrose") } else { tab.press("escape") }
    }
  }
}

// A tip that closes, or a page that scrolls, can put another mouse under a pointer that hasn't
// moved.
test "wherever the pointer rests in the boot, no tip covers a mouse that Tab has reached" {
  set_time_limit(2m)
  tab = open_her_game(2, :autumn(6))

  // At this height, the tips of the lowest beds open upward, over the beds above them.
  tab.resize(900, 735)
  tab.point_at(role(:button, each("Sid", "Kit", "Toby")), 50.0, 80.0)
  tab.focus(role(:button, "Hob"))
  for _ in 0..10 {
    tab.press("tab")
    wait(500ms)
    focus = tab.bounding_box(css(":focus"))
    expect not boxes_of(tab, "[role=tooltip]").any(tip => tip.overlaps(focus))
  }

  // Tips still come for the focus, and for a pointer that moves.
  tab.press_in(role(:button, "Flo"), "tab")
  wait(500ms)
  expect tab.texts(role(:tooltip)) == ["A buck, 3 springs left."]
  tab.hover(role(:button, "Winnie"))
  wait(500ms)
  expect tab.texts(role(:tooltip)) == ["A doe, 3 springs left."]
}
