import ../rules/held { Held }
import ../rules/telling { tell }
import ../rules/wish { Tally }
import ../testing/aims { aims_from, night_at }
import ../testing/sentences { members_of, numbers_in }
import ../testing/wishers { Trade, wishers }
import ./summaries { name_of }

table word_for(trade: Trade) -> Str {
  :mower      => "mow"
  :shepherd   => "stray"
  :dancer     => "dance"
  :eel_fisher => "eels"
  :carter     => "cart"
}

// Checks one sentence against the trades of those who are wishing for that thing.
fn expect_counted(sentence: Str, trades: [Trade], can_hear: Bool) {
  found = numbers_in(sentence)
  expect (found.first()?.0 else 0) == trades.size
  for trade in Trade.all {
    said = found.last_where(it => it.1.contains(word_for(trade)))?.0 else 0
    expect said == if can_hear { trades.count(it => it == trade) } else { 0 }
  }
}

test "the paragraph counts just those in the summaries who are wishing" (choices: [(i8, i8); 8]) {
  aims = aims_from(choices)
  for hour in 1..=7 {
    night = night_at(hour, aims: aims)
    told = tell(night, Held())
    ids = told.summaries
      .flat_map(it => members_of(name_of(it.group), night))
      .map(it => it.person.id)
    trades = wishers(aims).filter(it => it.is_wishing(hour) and ids.has(it.id)).map(it => it.trade)

    said = paragraph(told.heard, hour)
    expect said.lower_ascii().contains("nobody") == trades.is_empty()
    if trades.is_empty() { continue }
    [.., light, dark] = said.split_text(". ").list() else panic("each wish has a sentence")
    expect light.contains("for my light") and dark.contains("for the dark")
    expect_counted(light, trades.filter(it => it.wants_light), hour is not 3..=5)
    expect_counted(dark, trades.filter(it => not it.wants_light), hour is not 3..=5)
  }
}

test "each hour has its own words, whether or not anybody is wishing" {
  for wishes in [Tally { light: 0, dark: 0 }, Tally { light: 2, dark: 1 }] {
    expect Set.of(List.filled_by(7, i => paragraph(Heard { wishes, errands: [] }, i + 1))).size == 7
  }
}

test "a wish that nobody has, and an errand that they all share, read well" {
  heard = Heard {
    wishes: Tally { light: 0, dark: 2 },
    errands: [Asking { errand: :eels, people: 2 }],
  }

  expect paragraph(heard, 6)
    .ends_with(", none is wishing for my light. Two are wishing for the dark, both to catch eels.")
}
