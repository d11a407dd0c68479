// Numbers and lists as they're read aloud.

const small = [
  "no", "one", "two", "three", "four", "five", "six", "seven", "eight", "nine", "ten", "eleven",
  "twelve", "thirteen", "fourteen", "fifteen", "sixteen", "seventeen", "eighteen", "nineteen",
]

const tens = ["twenty", "thirty", "forty", "fifty", "sixty", "seventy", "eighty", "ninety"]

pub fn number(n: Int) -> Text {
  match n {
    0..=19 => small[n]
    20..=99 => tens[n / 10 - 2] + if n % 10 == 0 { "" } else { "-{small[n % 10]}" }
    100..=999 => "{small[n / 100]} hundred"
      + if n % 100 == 0 { "" } else { " and {number(n % 100)}" }
    else => n.with_commas()
  }
}

// A number that stands without its noun, as in "none of the seven".
pub fn number_or_none(n: Int) -> Text {
  if n == 0 { "none" } else { number(n) }
}

// A number with the words that agree with it, as in "one is" and "two are".
pub fn counted(n: Int, one: Str, many: Str) -> Text {
  "{number(n)} {if n == 1 { one } else { many }}"
}

pub fn capitalized(text: Str) -> Text {
  first = text.first_bytes(1)
  "{first.upper_ascii()}{text[first.size..]}"
}

pub fn listed(items: [Text]) -> Text {
  last = items.last() else return ""
  if items.size == 1 { last } else { "{items[..items.size - 1].join(", ")} and {last}" }
}

// Clauses need a pause before the last, and a longer pause than any that's inside one of them.
pub fn listed_clauses(clauses: [Text]) -> Text {
  if clauses.size < 2 { return listed(clauses) }
  pause = if clauses.any(it => it.has(',')) { "; " } else { ", " }
  last = clauses.size - 1
  "{clauses[..last].join(pause)}{pause}and {clauses[last]}"
}

expect [1, 13, 20, 41, 100, 215, 371].map(n => number(n)) == [
  "one",
  "thirteen",
  "twenty",
  "forty-one",
  "one hundred",
  "two hundred and fifteen",
  "three hundred and seventy-one",
]

expect listed(["a"]) == "a" and listed(["a", "b", "c"]) == "a, b and c"
expect listed_clauses(["a, b"]) == "a, b" and listed_clauses(["a", "b"]) == "a, and b"
expect listed_clauses(["a", "b", "c, d"]) == "a; b; and c, d"
expect capitalized("the mere") == "The mere"
