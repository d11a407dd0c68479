import ../country/people { world }
import ../testing/aims { aims_at, aims_from, night_at }
import ../testing/wishers { Trade, wishers }
import ./ground { Point }

fn expect_as_modelled(aims: [Point?]) {
  model = wishers(aims)
  for hour in 0..=8 {
    lives = night_at(hour, aims: aims).lives
    expect lives.count(life => standing_of(life, hour) is not none) == model.size
    for it in model {
      life = lives[it.id]
      standing: Standing = match it.lit {
        some(lit) if lit < hour => :lit(lit)
        _ if hour < it.from => :to_come
        _ if hour < it.home => :wishing
        else => :unlit
      }

      wish: Wish = if it.trade.wants_light { :light } else { :dark }
      expect standing_of(life, hour) == standing
      expect wish_of(life) == wish and is_wishing(life, hour) == it.is_wishing(hour)
      expect has_got_wish(life, hour) == (it.got_wish() and standing is :lit(_) | :unlit)
    }
  }
}

test "in every hour, every wish stands as the light on their path has left it" (
  choices: [(i8, i8); 8],
) {
  expect_as_modelled(aims_from(choices))
}

test "the wishes stand as they should in the dark, and with the same place lit hour after hour" {
  expect_as_modelled(aims_at([]))
  expect_as_modelled(aims_at([(3, "Withydale"), (4, "Withydale"), (5, "Withydale")]))
}

test "everyone with an errand has a wish, and the seven with tales have none" {
  model = wishers([])
  expect Trade.all.map(trade => model.count(it => it.trade == trade)) == [29, 27, 21, 25, 26]
  expect world.moonrise.lives[..7].all(life => standing_of(life, 0) is none)
}

test "light on the way home reaches people, and changes nobody's wish" {
  lit = world.moonrise.after(aims_at([(7, "the Sallows’")]), world.roads)
  dark = world.moonrise.after(aims_at([]), world.roads)
  expect lit.past[7].reached == 5
  expect lit.lives.map(it => standing_of(it, 8)) == dark.lives.map(it => standing_of(it, 8))
}
