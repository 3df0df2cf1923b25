// How the page puts numbers and lists into words.
import ./pedigree { Kinship, certain }

// Rounded to a tenth of a percent.
pub fn kinship(amount: Kinship) -> Text {
  if amount == 0 { return "0%" }
  tenths = (amount * 1000 + certain / 2) / certain
  if tenths == 0 { "under 0.1%" } else { "{tenths / 10}.{tenths % 10}%" }
}

pub fn patches(count: Int) -> Text { count.with_noun("patch", "patches") }

pub fn mice(count: Int) -> Text { count.with_noun("mouse", "mice") }

pub fn list(words: [Text]) -> Text {
  if words.size <= 1 { return words.join("") }
  "{words[..words.size - 1].join(", ")} and {words[words.size - 1]}"
}

expect [0, 1, certain / 16, certain / 4].map(kinship) == ["0%", "under 0.1%", "6.3%", "25.0%"]
expect list(["Pip"]) == "Pip"
expect list(["Pip", "Bram", "Dot"]) == "Pip, Bram and Dot"
