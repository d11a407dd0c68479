import ../rules/held { Detail }
import ../testing/branches { branches_of, nights_of }

test "the moon can bring about every ending" (detail: Detail) {
  tale = all()[detail.owner]
  reached = nights_of(detail).map(it => it.lives[0].now.closely)
  expect Set.of(reached) == Set.of(branches_of(tale.plan).map(plan => plan.morning.closely))
}

test "each detail belongs to the right person" {
  expect Detail.all.map(detail => "{detail.name} {all()[detail.owner].first_name}") == [
    "bell Joss", "jar Kit", "ticket Ida", "ribbon Nan", "matchbox Wilf", "fiddle Ezra",
    "watch Martha",
  ]
}

test "there are words for every hour that a detail can be held, and for every turn" (
  detail: Detail,
) {
  first = all()[detail.owner].plan
  expect first.stops.size == 8 and first.stops[detail.from..].all(stop => stop.closely != "")
  for plan in branches_of(first) {
    expect plan.morning.closely != ""
    for fork in plan.forks {
      expect fork.why != "" and fork.plan.stops.all(stop => stop.closely != "")

      // Even after the earliest turn, no hour repeats the one before.
      expect fork.plan.stops.size == 7 - fork.first
    }
  }
}

// Everybody is counted at moonrise, so a birth before moonset would make the counts one short.
test "the baby at Harle farm is only ever spoken of as still to come" {
  stops = branches_of(neighbours.martha()).flat_map(plan => plan.stops + [plan.morning])
  sentences = stops.flat_map(stop => sentences_in(stop.closely))
  signs = ["baby", "girl", "pulse", "it’s over", "minute old"]
  of_the_baby = sentences.filter(it => signs.any(sign => it.contains(sign)))
  expect of_the_baby.size >= 2
  for sentence in of_the_baby { expect sentence.contains(" will ") }
}

fn sentences_in(passage: Str) -> List<Text> {
  passage.replace("\n", " ").split('.').list().map(it => "{it}")
}

test "a light that comes after Ida has left her note can't change what it says" {
  endings = branches_of(ida.plan()).filter(plan => plan.tokens.has(:note_under_teapot))
  notes = endings.map(plan => quotation_in(plan.morning.closely))
  expect notes.size == 2
  for note in notes {
    expect note == "Gone to be a nurse. Sorry. The hens need grit."
  }
}

fn quotation_in(passage: Str) -> Text {
  rest = passage.cut_text("“").1 else panic("something is quoted")
  rest.cut_text("”").0.replace("\n", " ")
}
