// Reads the moon's sentences back into numbers, without the code that wrote them.
import ../country/atlas { atlas }
import ../country/people { world }
import ../country/places { Valley }
import ../rules/life { Life }
import ../rules/night { Night }
import ../words/english { number }

const spelled = """
  one two three four five six seven eight nine ten eleven twelve thirteen fourteen fifteen sixteen
  seventeen eighteen nineteen twenty thirty forty fifty sixty seventy eighty ninety
  """

// Finds each number in some text, with the words between it and the next.
pub fn numbers_in(text: Str) -> List<(Int, Text)> {
  names = spelled.words().list()
  var found = List<(Int, Text)>()
  var is_in_number = false
  plain = text.lower_ascii().replace("hundred and", "hundred").replace("-", " ").replace(".", " .")
  for word in plain.replace(",", " ").words() {
    if names.find(word) is some(at) {
      if not is_in_number { found.push((0, "")) }
      found[found.size - 1].0 += if at < 20 { at + 1 } else { (at - 17) * 10 }
      is_in_number = true
    } else if word == "hundred" {
      found[found.size - 1].0 *= 100
    } else {
      is_in_number = false
      if found.size > 0 and word is not "is" | "are" | "and" | "." {
        found[found.size - 1].1 += " {word}"
      }
    }
  }

  found
}

fn is_so(life: Life, words: Str) -> Bool {
  is_asleep = life.now.doing == :asleep
  is_under_a_roof = world.roads.steps[life.now.place].is_indoors
  match words {
    "awake" => not is_asleep
    "awake indoors" => not is_asleep and is_under_a_roof
    "out in the night" => not is_under_a_roof
    "has had a change of plan tonight" | "have had a change of plan tonight" => life.turns.size > 0
    else => life.now.doing.words == words
  }
}

// Those who live in the place that has this name, as it's seen in this hour.
pub fn members_of(name: Str, night: Night) -> List<Life> {
  night.lives.filter(life => match night.height() {
    :households =>
      life.person.home.street == 0 and name == "The {life.person.name.cut(' ').1 else ""}s"
    :streets => atlas.streets[life.person.home.street].name == name
    :valleys => Valley.all[life.person.home.valley].title == name
    else => true
  })
}

// Checks what is said after a group's name against a head count of these people.
pub fn expect_true_of(account: Str, members: [Life]) {
  plain = account
    .replace("all of them", number(members.size))
    .replace("both of them", "two")
    .replace(", and", ".")
  found = numbers_in(plain)
  expect found[0].0 == members.size

  // These are the people who belong there, and not those who are there now, so it has to say so.
  size = number(members.size)
  is_one_household = members.all(life => life.person.home == members[0].person.home)
  expect account.contains(if is_one_household { " are {size}" } else { " is home to {size} " })
  for (count, words) in found[1..] {
    expect count == members.count(life => is_so(life, words.trim()))
  }

  turned = members.count(life => life.turns.size > 0)
  expect found[1..].sum(it => it.0) == members.size + turned
}

// How many got their wish, and out of how many, by the first sentence of a paragraph.
pub fn share_in(paragraph: Str) -> (Int, Int) {
  sentence = paragraph.cut('.').0
  found = numbers_in(sentence).map(it => it.0)
  wished = found.max() else panic("it gives a count")
  is_all = sentence.contains(" all ") or sentence.contains(" both ")
  expect found.size == 2 or is_all or sentence.contains(" none ")
  (if is_all or found.size == 2 { found.min() else 0 } else { 0 }, wished)
}

// Each count in the sentence about new plans, with its plan if one is given.
pub fn new_plans_in(outcome: Str) -> List<(Int, Text?)> {
  sentence = outcome.cut_text(" Now ").1 else return []
  var found = List<(Int, Text?)>()
  for piece in sentence.replace(".", "").replace(";", ",").split_text(", ") {
    (before, purpose) = piece.cut_text(" to ")
    if numbers_in(before).first() is some((people, _)) {
      found.push((people, purpose.map(it => "{it}")))
    } else if edit found[found.size - 1].1 is some(begun) {
      begun.add(", {piece}")
    }
  }

  found
}
