// How the page puts numbers and lists into words.
import big { Integer }
import ./boot { Boot, Resident }
import ./odds { Chance, Fraction, whole }
import ./pedigree { Kinship, full_kinship }

// Rounded to a tenth of a percent.
pub fn kinship(amount: Kinship) -> Text {
  if amount == 0 { return "0%" }
  tenths = (amount * 1000 + full_kinship / 2) / full_kinship
  if tenths == 0 { "under 0.1%" } else { "{tenths / 10}.{tenths % 10}%" }
}

// So many parts of a patch, rounded half up to a tenth.
pub fn amount(parts: Int) -> Text {
  tenths = (parts * 10 + whole / 2) / whole
  if tenths == 0 and parts > 0 { "under 0.1" } else { "{tenths / 10}.{tenths % 10}" }
}

// Rounded half up to a whole percent, except that only a certainty reads 100%.
pub fn percent(fraction: Fraction) -> Text {
  rounded = fraction.hits.mul_int(100).div_rounded(fraction.ways, :half_up)
    else panic("a chance is out of no ways at all")
  if rounded.to_int() == 100 and fraction.hits != fraction.ways { "over 99%" } else { "{rounded}%" }
}

pub fn chance(parts: Chance) -> Text {
  percent(Fraction { hits: Integer.from_int(parts), ways: Integer.from_int(whole) })
}

pub fn patches(count: Int) -> Text { count.with_noun("patch", "patches") }

pub fn mice(count: Int) -> Text { count.with_noun("mouse", "mice") }

pub fn list(words: [Text]) -> Text {
  if words.size <= 1 { return words.join("") }
  "{words[..words.size - 1].join(", ")} and {words[words.size - 1]}"
}

// What a mouse is, and how many springs it has ahead of it, counting this one.
pub fn outlook(boot: Boot, resident: Resident) -> Text {
  mouse = boot.mouse(resident.id)
  kind = if mouse.is_frail { "frail {mouse.sex.name}" } else { "{mouse.sex.name}" }
  springs =
    resident.last_generation - boot.generation + (if boot.season == :spring { 1 } else { 0 })
  if springs == 0 { kind } else { "{kind}, {springs.with_noun("spring", "springs")} left" }
}

expect [0, 1, full_kinship / 16, full_kinship / 4].map(kinship)
  == ["0%", "under 0.1%", "6.3%", "25.0%"]

expect [0, 1, whole / 20, whole / 20 + 1].map(amount) == ["0.0", "under 0.1", "under 0.1", "0.1"]
expect [whole / 4 - 1, whole / 4, 198 * whole - 1].map(amount) == ["0.2", "0.3", "198.0"]

expect [0, whole / 2, whole / 8 * 7, whole].map(parts => chance(parts))
  == ["0%", "50%", "88%", "100%"]

expect [whole / 128, whole / 256, 1].map(missing => chance(whole - missing))
  == ["99%", "over 99%", "over 99%"]

expect chance(whole / 8 * 5) == "63%"
expect list(["Pip"]) == "Pip"
expect list(["Pip", "Bram", "Dot"]) == "Pip, Bram and Dot"
