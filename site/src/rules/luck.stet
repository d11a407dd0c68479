// How the wishes came out, errand by errand, and what that brings to the kitchen door.
import ./errand { Errand }
import ./life { Life }
import ./night { Night }
import ./summary { Group }
import ./wish { has_got_wish, is_granted }

// `got` of the `wished` people on an errand got their wish.
pub data Share { got: Int, wished: Int }

pub data Luck { key errand: Errand, country: Share, withydale: Share }

// Those who wished for light come first.
const in_order: List<Errand> = [:hay, :stray, :stroll, :eels, :cart]

// The kitchen is in valley 0.
const withydale = Group.valley(0)

spec fn has_errand(life: Life, errand: Errand, group: Group) -> Bool {
  life.person.errand == errand and group.has(life.person.home)
}

spec fn is_share_of(share: Share, night: Night, errand: Errand, group: Group) -> Bool {
  share.wished == night.lives.count(life => has_errand(life, errand, group))
    and share.got
      == night.lives.count(life => has_errand(life, errand, group) and is_granted(life, 8))
}

pub fn luck_of(night: Night) -> List<Luck> {
  // Each errand is told of once, and only at moonset.
  claim if night.past.size < 8 { result.is_empty() }
  claim if night.past.size == 8 {
    result.map(it => it.errand) == [Errand.hay, :stray, :stroll, :eels, :cart]
  }

  claim every it in result { is_share_of(it.country, night, it.errand, :everyone) }
  claim every it in result { is_share_of(it.withydale, night, it.errand, :valley(0)) }

  if not night.is_over() { return [] }
  in_order.map(errand => Luck {
    errand,
    country: share_of(night, errand, :everyone),
    withydale: share_of(night, errand, withydale),
  })
}

fn share_of(night: Night, errand: Errand, group: Group) -> Share {
  claim if night.past.size == 8 { is_share_of(result, night, errand, group) }

  wished = night.lives.filter(life => life.person.errand == errand and group.has(life.person.home))
  Share { got: wished.count(life => has_got_wish(life, night.hour())), wished: wished.size }
}

// It takes more than half.
pub fn Luck.reaches_the_kitchen(self) -> Bool {
  claim result == (@withydale.got > @withydale.wished - @withydale.got)

  2 * @withydale.got > @withydale.wished
}

// The errands that have left something outside the kitchen.
pub fn at_the_door(night: Night) -> List<Errand> {
  // A thing is there just when those in Withydale who got that wish outnumber those who didn't.
  claim every errand: Errand {
    ours = night.lives.count(life => has_errand(life, errand, :valley(0)))
    lucky = night.lives.count(life => has_errand(life, errand, :valley(0)) and is_granted(life, 8))
    result.has(errand) == (night.past.size == 8 and lucky > ours - lucky)
  }

  luck_of(night).filter(it => it.reaches_the_kitchen()).map(it => it.errand)
}
