import json
import test_tabs { BrowserTab, css, open_blank_tab, open_tab, role }
import ./games { Stop, boot_after, her_moves }
import ./helpers { open_game, open_her_game, press_and_accept }
import ./playthrough { Diary }
import ./ribbon { all_patches }

with test_tabs

test "a first visit has the eleven founders in bed, each the last carrier of eighteen patches" {
  tab = open_tab("/")
  expect tab.texts(css(".mouse.in_bed .name")).join(" ")
    == "Poppy Rowan Primrose Fern Yew Teasel Bluebell Sloe Violet Clover Burdock"
  expect tab.texts(css(".mouse .gold-badge")) == List.filled(11, "18")
  expect tab.count(css(".bed")) == 16 and tab.count(css(".crumb")) == 8
}

// If this test changes, so must README.md's "Play a first generation".
test "the README's first generation goes as it says, whatever the seed" {
  tab = open_game(each(0, 1, 2, 3, 999_999_999))
  tab.click("Match for me")
  expect tab.texts(css(".nest strong"))[0] == "Poppy & Rowan"
  expect tab.texts(css(".nest output")) == List.filled(4, "2 pups")
  expect tab.texts(css(".pantry strong")) == ["0 crumbs"]
  tab.click("Welcome 8 pups")
  expect tab.is_visible("Help 3 mice move away.")
  tab.click("Move away: Clover")
  expect tab.is_visible("Clover is the last carrier of 18 patches")
  tab.click("Not yet")
  tab.click("Choose for me")
  expect tab.is_visible("Poppy, Rowan and Primrose moved away.")
  tab.click("Next spring")
  expect tab.texts(css(".totals dd")) == ["2 of 20", "11 of 11", "198 of 198"]
}

fn patches_kept(tab: BrowserTab) -> Int {
  tab.texts(css(".totals b"))[2].to_int() else panic("the total isn't a number")
}

test "a whole game can be played, and each generation loses just what its warnings said" {
  set_time_limit(5m)
  tab = open_game(5)
  var kept = 198
  for _ in 0..20 {
    tab.click("Match for me")
    tab.click(css(".panel-foot .primary"))
    var on_moving = 0
    if tab.is_enabled("Choose for me") { on_moving = press_and_accept(tab, "Choose for me") }
    left = patches_kept(tab)
    expect kept - on_moving <= left
    kept = left - press_and_accept(tab, css(".panel-foot .primary"))
    expect patches_kept(tab) == kept and tab.count(css(".mouse")) <= 16
  }

  boot = boot_after(5, her_moves(5, :end))
  expect kept == all_patches().count(patch => boot.is_alive(patch))
  expect tab.is_visible("All eleven families live on")
}

fn says_the_save_is_unreadable(tab: BrowserTab) -> Bool {
  tab.texts(role(:alert)).any(text => text.starts_with("Your saved game couldn’t be read"))
}

test "a saved game that can't be read gives way to a new one, and the player is told" {
  tab = open_blank_tab()
  tab.store(:local, "boot", `{"seed":1,"moves":[{"serve_supper":900}]}`)
  tab.visit("/")
  expect says_the_save_is_unreadable(tab)
  tab.click("Match for me")
  expect not says_the_save_is_unreadable(tab)
  expect tab.is_visible("Spring of generation 1") and tab.count(css(".nest")) == 4
}

test "whatever is cut from a save, it's either read or reported, and then its text is kept" {
  intact = json.encode(Diary { seed: 1, moves: her_moves(1, :spring(3)) })
  start = intact.size * each(0..10) / 10
  length = each(0, 1, 59, intact.size)
  damaged = "{intact[..start]}{intact[min(start + length, intact.size)..]}"
  is_readable = json.try_decode<Playthrough>(damaged) is not none
  tab = open_blank_tab()
  tab.store(:local, "boot", damaged)
  tab.visit("/")
  expect says_the_save_is_unreadable(tab) == not is_readable
  if not is_readable {
    tab.click("Match for me")
    expect tab.stored(:local, "boot.unread") == damaged
  }
}

// By the ninth spring, the first tab can pick a mouse that a new boot doesn't have.
test "two tabs share one game, even when one of them starts again" {
  set_time_limit(2m)
  first = open_her_game(1, :spring(9))
  first.click(css(".mouse:last-of-type"))
  first.click(css(`[data-patch="Fern B2"]`))
  second = open_tab("/")
  second.click("New boot")
  second.click("Start again")
  second.click("Match Poppy & Rowan")
  first.click("Match for me")
  expect first.count(css(".mouse-card")) == 0 and first.count(css(".mouse")) == 11
  expect second.texts(css(".nest strong")) == first.texts(css(".nest strong"))
  expect second.count(css(".nest")) == 4
}

test "a question about giving up one game can't erase another" {
  first = open_game(1, [:welcome_litters])
  first.click("New boot")
  second = open_tab("/")
  second.click("New boot")
  second.click("Start again")
  second.click("Match for me")
  newer = second.stored(:local, "boot")
  first.click("Start again")
  expect second.stored(:local, "boot") == newer and second.count(css(".nest")) == 4
  expect first.is_visible("The boot has changed, so that can’t be done now.")
}

test "pressing things at random never breaks the page" {
  set_time_limit(5m)
  open_her_game(4, each(Stop.spring(1), :autumn(10), :autumn(20))).run_random_steps(40)
}
