// The eleven founding families. Each is named for its founder, whose chromosomes are all one color.
import json { Json }

pub type Sex = doe | buck

pub table Family | label: Str | sex: Sex | color: Literal {
  poppy          | "Poppy"    | :doe     | "#d63a34"
  rowan          | "Rowan"    | :buck    | "#f08a2b"
  primrose       | "Primrose" | :doe     | "#f3cf3f"
  fern           | "Fern"     | :doe     | "#9cc957"
  yew            | "Yew"      | :buck    | "#2c7548"
  teasel         | "Teasel"   | :buck    | "#45c2b6"
  bluebell       | "Bluebell" | :doe     | "#5c9bea"
  sloe           | "Sloe"     | :buck    | "#2f3f8f"
  violet         | "Violet"   | :doe     | "#9558c4"
  clover         | "Clover"   | :doe     | "#f39cc0"
  burdock        | "Burdock"  | :buck    | "#8a5a35"
}

pub Family is Json

test "there are eleven families, and no two have the same color" {
  expect Family.all.size == 11
  expect Set.of(Family.all.map(family => "{family.color}")).size == 11
}
