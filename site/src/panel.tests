// What fits, and what stays in sight, in windows of many sizes.
import test_tabs { BrowserTab, css }
import ./helpers { her_moves, is_inside, open_game }

with test_tabs

test "on a small phone, each season fits, and its buttons are in the panel at their full height" {
  set_time_limit(2m)

  // The first spring before and after its matches, the first and last autumns, and the end.
  played = each(0, 1, 2, 79, 80)
  tab = open_game(1, her_moves(1, 20)[..played], has_touch: true)
  for (width, height) in [(320, 568), (360, 640)] {
    tab.resize(width, height)
    expect not tab.overflows_horizontally(css("html"))
    if played == 80 { continue }
    for button in tab.bounding_boxes(css(".panel-foot button")) {
      expect is_inside(button, tab.bounding_box(css(".panel"))) and button.height == 44.0
    }
  }
}
