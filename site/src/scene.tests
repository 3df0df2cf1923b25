import test_tabs { BrowserTab, css }
import ./helpers { matched_spring, open_card }

with test_tabs

// The mice who aren't dimmed, by name, each with any kinship and any heart that it shows.
fn lit_mice(tab: BrowserTab) -> List<Text> {
  tab.texts(css(".mouse:not(.unsuitable) .name")).sorted().map(name => {
    var words = [name] + tab.texts(css(".mouse[aria-label='{name}'] .offer"))
    if tab.is_visible(css(".mouse[aria-label='{name}'] .heart")) { words.push("♥") }
    words.join(" ")
  })
}

test "Wilf's card lights the does whose nests he could join, and the single ones" {
  tab = matched_spring(2, 6)
  open_card(tab, "Wilf")
  expect lit_mice(tab) == [
    "Bea 12.5% ♥", "Kit 7.8% ♥", "Lark 7.8% ♥", "Nutmeg 6.3%", "Sorrel 0% ♥", "Tilly 6.3%", "Wilf",
  ]
}

test "Tilly's card lights every buck but her brother, and a mouse with a nest dims nobody" {
  tab = matched_spring(2, 6)
  open_card(tab, "Tilly")
  expect lit_mice(tab)
    == ["Hob 0% ♥", "Linus 3.1% ♥", "Monty 0% ♥", "Sid 6.3%", "Tilly", "Toby 3.1%", "Wilf 6.3%"]

  expect tab.is_visible(css(".unsuitable[aria-label=Jem] .heart"))
  expect tab.count(css(".unsuitable .offer")) == 0

  open_card(tab, "Sorrel")
  expect tab.count(css(".unsuitable, .offer")) == 0 and tab.count(css(".mouse .heart")) == 8
}
