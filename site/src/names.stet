// What the page calls things.

pub data Shop { name: Text, sign: Text }

// The largest district has sixteen street ends.
pub const shops: List<Shop> = [
  ("bakery", "🥐"), ("florist", "🌷"), ("library", "📚"), ("café", "☕"),
  ("pizzeria", "🍕"), ("theater", "🎭"), ("grocer", "🍋"), ("toy shop", "🧸"),
  ("jazz club", "🎷"), ("noodle bar", "🍜"), ("gallery", "🎨"), ("cinema", "🍿"),
  ("locksmith", "🔑"), ("aquarium", "🐠"), ("tailor", "🧵"), ("cake shop", "🍰"),
].map(((name, sign)) => Shop { name, sign })

const couriers: List<Text> = [
  "Rosa", "Theo", "Uma", "Wen", "Yara", "Zeke", "Sami", "Vera", "Quinn", "Tariq", "Ravi", "Suki",
  "Willa", "Yusuf", "Zora", "Ximena", "Rafa", "Tove", "Vik", "Ulla", "Sol", "Remy", "Tess", "Wyn",
  "Yuki", "Zane", "Rune", "Seb", "Tilda", "Viggo", "Uri", "Ximo",
]

pub fn courier(index: Size) -> Text { couriers.get(index) else "Courier {index + 1}" }

pub fn junction(index: Size) -> Text { "ABCDEFGHIJKLMNOP"[index..index + 1] }

// Lists numbers as a sentence would, as in "0, 2 or 5".
pub fn series(numbers: [Int], conjunction: Str) -> Text {
  last = numbers.last() else return ""
  others = numbers[..numbers.size - 1].map(number => "{number}").join(", ")
  if others.is_empty() { "{last}" } else { "{others} {conjunction} {last}" }
}

expect series([4], "or") == "4"
expect series([0, 2, 5], "and") == "0, 2 and 5"
