import ../country/atlas { atlas }
import ../country/people { world }
import ../country/places { Valley }
import ../testing/aims { aims_from, aims_of, night_at }
import ../testing/branches { nights_of }
import ../testing/sentences { share_in }
import ../testing/wishers { Trade, wishers }

const things = ["haycock", "cheese", "paper lantern", "basket of eels", "parcel"]

fn is_missed(home: Str) -> Bool {
  [" no ", "Nobody has", "hasn’t come"].any(it => home.contains(it))
}

test "each passage has the exact counts, and the thing is found just if over half were lucky" (
  choices: [(i8, i8); 8],
) {
  aims = aims_from(choices)
  for hour in 0..8 { expect passages(night_at(hour, aims: aims)).is_empty() }

  told = passages(world.moonrise.after(aims, world.roads))
  expect told.size == 5
  for i, trade in Trade.all {
    all = wishers(aims).filter(it => it.trade == trade)
    ours = all.filter(it => {
      atlas.streets[world.moonrise.lives[it.id].person.home.street].valley == Valley.withydale
    })

    lucky = ours.count(it => it.got_wish())
    expect share_in(told[i].country) == (all.count(it => it.got_wish()), all.size)
    expect share_in(told[i].home) == (lucky, ours.size)
    expect told[i].home.contains(things[i])
    expect is_missed(told[i].home) == (lucky <= ours.size - lucky)
  }
}

test "none, some and all each have their own words, and one or all but one is some" (
  errand: Errand,
) {
  meant = [0, 1, 6, 7].map(got => {
    share = Share { got, wished: 7 }
    said = passage(Luck { errand, country: share, withydale: share }, false).country
    expect share_in(said) == (got, 7)
    "{said.cut('.').1 else ""}"
  })

  expect meant[1] == meant[2] and Set.of(meant).size == 3
}

test "if Ida has gone she is in none of the lines, and nobody else from the tales ever is" (
  errand: Errand,
  is_lucky: Bool,
) {
  share = Share { got: if is_lucky { 3 } else { 0 }, wished: 3 }
  for is_ida_home in [false, true] {
    said = passage(Luck { errand, country: share, withydale: share }, is_ida_home)
    expect is_missed(said.home) != is_lucky
    expect is_ida_home or not said.home.contains("Ida")
    expect ["Joss", "Kit", "Nan", "Ida"].any(it => said.home.contains(it))
    for other in ["Wilf", "Ezra", "Martha", "Duchess"] {
      expect not "{said.country} {said.home}".contains(other)
    }
  }
}

// The parcel has a line for her, whether or not it has come.
test "Ida speaks just when her ending has her in her chair" {
  for night in nights_of(:ticket) {
    whole = world.moonrise.after(aims_of(night), world.roads)
    is_home = whole.lives[Tolley.ida.id()].now.closely.starts_with("Ida is in her chair")
    expect passages(whole).any(it => it.home.contains("Ida")) == is_home
  }
}
