// How the wishes came out, errand by errand, and what that brings to the kitchen door.
import ./errand { Errand }
import ./night { Night }
import ./summary { Group }
import ./wish { has_got_wish }

// `got` of the `wished` people on an errand got their wish.
pub data Share { got: Int, wished: Int }

pub data Luck { key errand: Errand, country: Share, withydale: Share }

// Those who wished for light come first.
const in_order: List<Errand> = [:hay, :stray, :stroll, :eels, :cart]

// The kitchen is in valley 0.
const withydale = Group.valley(0)

pub fn luck_of(night: Night) -> List<Luck> {
  if not night.is_over() { return [] }
  in_order.map(errand => Luck {
    errand,
    country: share_of(night, errand, :everyone),
    withydale: share_of(night, errand, withydale),
  })
}

fn share_of(night: Night, errand: Errand, group: Group) -> Share {
  wished = night.lives.filter(life => life.person.errand == errand and group.has(life.person.home))
  Share { got: wished.count(life => has_got_wish(life, night.hour())), wished: wished.size }
}

// It takes more than half.
pub fn Luck.reaches_the_kitchen(self) -> Bool { 2 * @withydale.got > @withydale.wished }
