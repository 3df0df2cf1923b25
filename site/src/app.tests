import test_tabs { css, open_tab }

with test_tabs

test "a first visit has the eleven founders in bed, each the last carrier of eighteen patches" {
  tab = open_tab("/")
  expect tab.texts(css(".mouse.in_bed .name")).join(" ")
    == "Poppy Rowan Primrose Fern Yew Teasel Bluebell Sloe Violet Clover Burdock"
  expect tab.texts(css(".mouse .treasures")) == List.filled(11, "18")
  expect tab.count(css(".bed")) == 16 and tab.count(css(".crumb")) == 8
}
