import test_tabs { BrowserTab, css, role, wait }
import ./boot { Boot, Move }
import ./family { Family }
import ./games {
  Stop, boot_after, careless_moves, her_moves, nest_of, poppy, rowan, two_quiet_years,
}
import ./helpers { is_inside, matched_spring, open_game, open_her_game, press_and_accept }
import ./plain { carriers }
import ./ribbon { all_patches, patches_of }

with test_tabs

// By the thirteenth spring, the quilt has shared patches, last carriers and bare linen.
test "every patch and every row's total agrees with the ribbons in the boot" {
  moves = her_moves(2, :spring(13))
  boot = boot_after(2, moves)
  tab = open_game(2, moves)
  kept = all_patches().filter(patch => not carriers(boot, patch).is_empty())
  expect tab.texts(css(".block:not(.lost) text")) == kept.map(patch => match carriers(boot, patch) {
    [only] => boot.mouse(only).name
    several => "{several.size}"
  })

  expect tab.count(css(".block.lost")) == 198 - kept.size and kept.size < 180
  expect tab.texts(css(".cloth .kept"))
    == Family.all.map(family => "{patches_of(family).count(patch => kept.has(patch))} of 18")
}

test "a patch's story follows it from its founder to its last carrier, and then to its loss" {
  // Pip is the only pup of Poppy and Rowan, so when Poppy goes she has all that's left of her.
  tab = open_game(1)
  tab.click("Match Poppy & Rowan")
  tab.click("Fewer pups for Poppy & Rowan")
  tab.click("Welcome 1 pup")
  tab.click(css(`[data-patch="Poppy B2"]`))
  expect tab.texts(css(".fate")) == ["Poppy and Pip carry it."]

  tab.click(role(:button, "Poppy"))
  tab.click("Move away: Poppy")
  expect tab.texts(css(".fate")) == ["Pip is its last carrier."]
  expect tab.texts(css(".line li > :not(svg)")) == ["Poppy", "founder", "Pip", "generation 1"]

  tab.click(role(:button, "Pip"))
  tab.click("Move away: Pip")
  tab.click("Say goodbye")
  expect tab.texts(css(".fate")) == ["It was lost in generation 1, when Poppy and Pip moved away."]
  expect tab.texts(css(".block.lost text")) == List.filled(18, "Pip")
}

test "the arrow keys go from patch to patch, and stop at the edges" {
  tab = open_game(1)
  tab.focus(css(".cloth"))
  for key in ["right", "up", "left"] { tab.press(key) }
  expect tab.texts(css(".story h3")) == ["Poppy A1"]
  for key in ["right", "right", "down"] { tab.press(key) }
  expect tab.texts(css(".story h3")) == ["Rowan A3"]
}

fn lost_by(stop: Stop) -> Int {
  boot = boot_after(2, her_moves(2, stop))
  all_patches().count(patch => carriers(boot, patch).is_empty())
}

// The quilt of generation 8 is the one that the ninth spring began with.
test "looking back shows an earlier quilt, until the game moves on" {
  tab = open_her_game(2, :spring(13))
  lost_now = lost_by(:spring(13))
  tab.type("Look back", "8")
  expect tab.texts(css(".moment")) == ["Generation 8"]
  expect tab.count(css(".block.lost")) == lost_by(:spring(9)) < lost_now
  tab.click("Match for me")
  tab.click(css(".panel-foot .primary"))
  expect tab.texts(css(".moment")) == ["Now"] and tab.count(css(".block.lost")) == lost_now
}

test "a replay runs from the founders to now, unless the slider is moved" {
  tab = open_her_game(2, :spring(7))
  tab.click("Replay")
  expect tab.texts(css(".moment")) == ["The founders"] and tab.count(css(".block.lost")) == 0
  wait(1s)
  expect tab.texts(css(".moment")) == ["Generation 2"]
  wait(3s)
  expect tab.texts(css(".moment")) == ["Now"]

  tab.click("Replay")
  tab.type("Look back", "4")
  wait(3s)
  expect tab.texts(css(".moment")) == ["Generation 4"] and tab.is_visible("Replay")
}

test "a replay that's paused stays where it was" {
  tab = open_her_game(2, :spring(7))
  expect tab.count(css(".block.lost")) > 0
  tab.click("Replay")
  expect tab.texts(css(".look-back button")) == ["Pause"]
  tab.click("Pause")
  wait(3s)
  expect tab.texts(css(".moment")) == ["The founders"] and tab.count(css(".block.lost")) == 0
  expect tab.texts(css(".look-back button")) == ["Replay"]
}

test "a patch has its family's color, and is in line with its family's name and its position" {
  tab = open_game(1)
  block = `[data-patch="Fern B2"]`
  expect tab.attribute(css("{block} .fabric rect:first-child"), "fill") == "#9cc957"
  expect tab.attribute(css(block), "transform") == "translate(492 206)"
  expect tab.texts(css(`.family[transform="translate(94 206)"] text`)) == ["Fern", "18 of 18"]
  expect tab.texts(css(`.column[x="519"]`)) == ["B2"]
}

// Follows the game move by move, and notes who had each patch when it was last seen.
fn last_seen_with(seed: Int, moves: [Move]) -> Map<Patch, List<Id>> {
  var boot = Boot(seed), seen = Map<Patch, List<Id>>()
  for move in moves {
    for patch in all_patches() {
      ids = carriers(boot, patch)
      if not ids.is_empty() { seen[patch] = ids }
    }

    boot.play(move)
  }

  seen
}

test "a finished quilt names each patch's last carrier, whether it's still in the boot or gone" {
  set_time_limit(2m)
  moves = careless_moves(1)
  (boot, seen) = (boot_after(1, moves), last_seen_with(1, moves))
  shown = open_game(1, moves).texts(css(".block text"))
  expect shown.size == 198
  for at, patch in all_patches() {
    match carriers(boot, patch) {
      [] => expect seen[patch].any(id => boot.mouse(id).name == shown[at])
      [only] => expect shown[at] == boot.mouse(only).name
      several => expect shown[at] == "{several.size}"
    }
  }
}

// Acorn is retiring with the last of Rowan's patches, and others retire with some that they share.
test "patches come loose when only retiring mice have them, and then say who retired with them" {
  set_time_limit(2m)
  moves = careless_moves(1, :autumn(12))
  tab = open_game(1, moves)
  expect tab.texts(css(".block.slipping text")) == ["Acorn", "Acorn", "2", "2", "Midge", "Acorn"]
  tab.click(css(`[data-patch="Rowan B2"]`))
  expect tab.texts(css(".fate")) == ["It’s about to retire to the meadow with Acorn."]
  tab.click("Next spring")
  tab.click("Say goodbye")
  expect tab.texts(css(".fate")) == ["It was lost in generation 12, when Acorn retired."]
}

test "in autumn, the quilt owns up to the retiring mice that it doesn't count" {
  // Poppy is about to retire, and Pip is her only pup.
  tab = open_game(1, [Move.plan([nest_of(poppy, rowan, 1)])] + two_quiet_years + [:welcome_litters])
  note = "Retiring mice aren’t counted, unless nobody else has the patch."
  expect tab.texts(css(".story > p")).has(note)
  tab.click(css(`[data-patch="Poppy B2"]`))
  expect tab.texts(css(".story > p"))
    == ["Pip is its last carrier.", "Poppy has it too, but is retiring."]
  tab.click("Supper for Poppy")
  expect tab.texts(css(".story > p")) == ["Poppy and Pip carry it."]
}

test "a story names all the retiring mice who have the patch too" {
  tab = matched_spring(3, 4)
  tab.click(css(".panel-foot .primary"))
  tab.click(css(`[data-patch="Bluebell A5"]`))
  expect tab.texts(css(".story > p"))
    == ["Ivy is its last carrier.", "Alfie and Wren have it too, but are retiring."]
}

test "the key to the quilt explains patches that are coming loose, until the game is over" {
  tab = open_her_game(2, :spring(7))
  expect tab.texts(css(".story h3")) == ["Reading the quilt"]
  expect tab.texts(css(".key dt"))
    == ["A number", "A face and a name", "Coming loose", "Bare linen"]

  ending = open_her_game(2, :end)
  expect ending.count(css(".block:not(.lost)")) == 105
  expect ending.texts(css(".key dt")) == ["A number", "A face and a name", "Bare linen"]
}

// The names of the mice that a patch's story speaks of.
fn named_in_story(tab: BrowserTab, boot: Boot) -> List<Text> {
  story = tab.texts(css(".story > p")).join(" ").replace(",", "").replace(".", "")
  words = story.words().list()
  boot.pedigree.mice.map(mouse => mouse.name).filter(name => words.has(name))
}

// Mice are retiring in both of these autumns, so the stories have some to name apart.
test "in any season, a living patch's story names just the mice in the boot who carry it" {
  set_time_limit(3m)
  moves = careless_moves(1, each(Stop.autumn(5), :spring(7), :autumn(12)))
  boot = boot_after(1, moves)
  tab = open_game(1, moves)
  for patch in all_patches().filter(patch => patch.position is 7 | 14) {
    names = carriers(boot, patch).map(id => boot.mouse(id).name)
    if names.is_empty() { continue }
    tab.click(css("[data-patch=\"{patch.label()}\"]"))
    expect named_in_story(tab, boot) == names
  }
}

// Seven mice are retiring in the twelfth autumn, and the earlier story mustn't speak of them.
test "a story of an earlier quilt names the mice who carried the patch then" {
  moves = her_moves(2, :autumn(12))
  (now, then) = (boot_after(2, moves), boot_after(2, her_moves(2, :spring(9))))
  patch = all_patches().max_by(patch => carriers(now, patch).count(id => now.retiring().has(id)))
    else panic("there are no patches")
  tab = open_game(2, moves)
  tab.click(css("[data-patch=\"{patch.label()}\"]"))
  tab.type("Look back", "8")
  expect named_in_story(tab, now) == carriers(then, patch).map(id => then.mouse(id).name)
}

// The name on a patch's square, what became of the patch, and the title of the line it came down.
fn story_of(tab: BrowserTab, label: Str) -> List<Text> {
  block = "[data-patch=\"{label}\"]"
  tab.click(css(block))
  tab.texts(css("{block} text, .fate, .story h4"))
}

// Bea and Fitz retired in the autumn that has just ended.
test "a patch that two mice retired with names them both, though its square has room for one" {
  tab = open_her_game(1, :spring(7))
  expect story_of(tab, "Primrose A2")
    == ["Fitz", "It was lost in generation 6, when Bea and Fitz retired.", "How it came to Fitz"]
  expect story_of(tab, "Yew B1")
    == ["Bea", "It was lost in generation 6, when Bea retired.", "How it came to Bea"]
}

// Perkin shares Rowan B5 only with Bea, who's retiring.
test "a patch's story names a mouse who moved away with it earlier in the same autumn" {
  tab = open_her_game(1, :autumn(6))
  for button in ["Move away: Perkin", "Choose for me", "Next spring"] {
    press_and_accept(tab, button)
  }

  expect story_of(tab, "Rowan B5") == [
    "Bea",
    "It was lost in generation 6, when Perkin moved away and Bea retired.",
    "How it came to Bea",
  ]
}

// Follows the game, and says of each lost patch what became of all who had it as that autumn began.
fn losses_in(seed: Int, moves: [Move]) -> Map<Patch, (Int, Text)> {
  var boot = Boot(seed), autumn = Boot(seed), losses = Map<Patch, (Int, Text)>()
  for move in moves {
    boot.play(move)
    if move is :welcome_litters { autumn = boot }
    if move is not :end_generation(_) { continue }
    for patch in all_patches() {
      if boot.is_alive(patch) or not autumn.is_alive(patch) { continue }
      var ways = List<Text>()
      for (is_retiring, verb) in [(false, "moved away"), (true, "retired")] {
        names = carriers(autumn, patch)
          .filter(id => autumn.retiring().has(id) == is_retiring)
          .map(id => autumn.mouse(id).name)
        if not names.is_empty() { ways.push("{wording.list(names)} {verb}") }
      }

      losses[patch] = (autumn.generation, ways.join(" and "))
    }
  }

  losses
}

test "at the end or looking back, a lost patch's story names all who left with it that autumn" {
  set_time_limit(5m)
  moves = careless_moves(1)
  shown = each(9, 20)
  tab = open_game(1, moves)
  tab.type("Look back", "{shown}")
  var told = List<Text>()
  for patch, (generation, leavers) in losses_in(1, moves) {
    if generation > shown or told.has(leavers) { continue }
    told.push(leavers)
    expect story_of(tab, patch.label())[1]
      == "It was lost in generation {generation}, when {leavers}."
  }

  expect told.any(leavers => leavers.contains("moved away and "))
}

test "on a phone, a zoomed quilt follows the right arrow to the end of the row" {
  set_time_limit(2m)
  tab = open_game(1)
  tab.resize(390, 844)
  tab.click(css(`[data-patch="Teasel B3"]`))
  for _ in 0..2 { tab.click("Zoom in") }
  tab.focus(css(".cloth"))
  for _ in 0..9 {
    tab.press("right")
    expect is_inside(
      tab.bounding_box(css(".cloth .chosen")),
      tab.bounding_box(css(".zoomable-frame")),
    )
  }

  expect tab.texts(css(".story h3")) == ["Teasel C6"]
  expect tab.bounding_box(css(".cloth")).width
    == 4.0 * tab.bounding_box(css(".zoomable-frame")).width
}

// Whether the chosen patch is wholly in the frame, and has no control on top of it.
fn shows_its_choice(tab: BrowserTab) -> Bool {
  chosen = tab.bounding_box(css(".cloth .chosen"))
  is_inside(chosen, tab.bounding_box(css(".zoomable-frame")))
    and not tab.bounding_boxes(css(".look-back, .frame button")).any(box => box.overlaps(chosen))
}

test "in a narrow window or a wide one, each arrow key's patch is in full view, at the same zoom" {
  set_time_limit(5m)
  tab = open_game(1)
  (window, zooms) = each((320, 1), (320, 2), (1280, 2))
  tab.resize(window, 900)
  for _ in 0..zooms { tab.click("Zoom in") }
  width = tab.bounding_box(css(".cloth")).width.round()
  tab.focus(css(".cloth"))

  // The first press jumps to a corner, and the rest go right round the edge.
  for (key, presses) in [("right", 18), ("down", 10), ("left", 17), ("up", 10)] {
    for _ in 0..presses {
      tab.press(key)
      expect shows_its_choice(tab)
    }
  }

  // A key that can go no further still brings its patch back, once the frame has been panned away.
  for key in ["right", "right", "down", "down"] { tab.press_in(css(".zoomable-frame"), key) }
  expect shows_its_choice(tab) == tab.is_disabled("Zoom out")
  tab.press_in(css(".cloth"), "up")
  expect shows_its_choice(tab) and tab.texts(css(".story h3")) == ["Poppy A1"]
  expect tab.bounding_box(css(".cloth")).width.round() == width
}

test "a zoomed quilt stays still for a click, and for an arrow key whose patch is in view" {
  set_time_limit(2m)
  tab = open_game(1)
  tab.resize(390, 844)
  for _ in 0..2 { tab.click("Zoom in") }
  left = tab.bounding_box(css(".cloth")).x
  tab.point_at(css(".zoomable-frame"), 4.0, 110.0)
  tab.pointer_down()
  tab.pointer_up()
  expect not shows_its_choice(tab) and tab.bounding_box(css(".cloth")).x == left
  tab.press_in(css(".cloth"), "right")
  expect shows_its_choice(tab) and tab.bounding_box(css(".cloth")).x == left
}

fn is_story_at_its_top(tab: BrowserTab) -> Bool {
  story = tab.bounding_box(css(".story"))

  // The box has a border and 16 pixels of padding.
  tab.bounding_box(css(".story h3")).y - story.y == 17.0
    and is_inside(tab.bounding_box(css(".fate")), story)
}

fn scroll_story(tab: BrowserTab, pixels: F64) {
  tab.scroll_by(css(".story"), 0.0, pixels)
  expect not is_story_at_its_top(tab)
}

// Only late in a game is a patch's line long enough to scroll.
test "a story starts at its top, though the last one was scrolled to its end" {
  set_time_limit(2m)
  tab = open_her_game(2, :end)
  tab.resize(1024, 768)
  tab.click(css(`[data-patch="Yew A6"]`))
  scroll_story(tab, 2000.0)
  tab.click(css(`[data-patch="Bluebell C1"]`))
  expect tab.texts(css(".story :is(h3, .fate)"))
    == ["Bluebell C1", "Dulcie, Elmo, Fudge, Isla and Max carry it."]
  expect is_story_at_its_top(tab)

  tab.click(css(`[data-patch="Bluebell A6"]`))
  scroll_story(tab, 2000.0)
  tab.press("right")
  expect tab.texts(css(".story h3")) == ["Bluebell B1"] and is_story_at_its_top(tab)
}

test "however a patch is picked, in play or at the end, a new story starts at its top" {
  set_time_limit(5m)
  tab = open_her_game(2, each(Stop.spring(20), :end), has_touch: true)
  tab.resize(1024, 768)
  (first, next) = (css(`[data-patch="Bluebell A6"]`), css(`[data-patch="Bluebell C1"]`))
  for way in ["click", "tap", "left", "right", "up", "down"] {
    tab.click(first)
    scroll_story(tab, 60.0)
    match way {
      "click" => tab.click(next)
      "tap" => tab.tap(next)
      else => tab.press(way)
    }

    expect tab.texts(css(".story h3")) != ["Bluebell A6"] and is_story_at_its_top(tab)
  }

  // A story that's already open keeps the reader's place.
  tab.click(first)
  scroll_story(tab, 60.0)
  wait(1s)
  tab.click(first)
  expect not is_story_at_its_top(tab)
}
