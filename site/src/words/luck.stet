// What came of the wishes, as it's told at moonset.
import ../rules/errand { Errand }
import ../rules/family { Tolley }
import ../rules/luck { Luck, Share, luck_of }
import ../rules/night { Night }
import ./english { number, number_or_none }

// `country` is the count for everyone and what it meant. `home` is Withydale's, and the Tolleys'
// part.
pub data Passage { key errand: Errand, title: Text, country: Text, home: Text }

pub fn passages(night: Night) -> List<Passage> {
  is_ida_home = night.lives[Tolley.ida.id()].plan.tokens.has(:ida_in_chair)
  luck_of(night).map(luck => passage(luck, is_ida_home))
}

fn passage(luck: Luck, is_ida_home: Bool) -> Passage {
  (errand, all, ours) = (luck.errand, luck.country, luck.withydale)
  count = "Of the {number(all.wished)} {who(errand)}, {how_many(all)} got their wish."
  family = if luck.reaches_the_kitchen() {
    found(errand, is_ida_home)
  } else {
    missed(errand, is_ida_home)
  }

  Passage {
    errand,
    title: title(errand),
    country: "{count} {meaning(errand, extent_of(all))}",
    home: "Withydale had {number(ours.wished)} {who_at_home(errand)}, and {how_many(ours)} got their wish. {family}",
  }
}

// `several` is anything from one to all but one, so its words have to fit both.
type Extent = nobody | several | everybody

fn extent_of(share: Share) -> Extent {
  if share.got == 0 { :nobody } else if share.got < share.wished { :several } else { :everybody }
}

fn how_many(share: Share) -> Text {
  if extent_of(share) != :everybody { return number_or_none(share.got) }
  if share.got == 2 { "both" } else { "all {number(share.got)}" }
}

table title(errand: Errand) -> Str {
  :hay    => "The hay"
  :stray  => "The strays"
  :stroll => "The dancing"
  :eels   => "The eels"
  :cart   => "The carts"
}

table who(errand: Errand) -> Str {
  :hay    => "in the country who wished for light to mow by"
  :stray  => "who wished for light to find a stray"
  :stroll => "sleepless walkers who wished for light to dance in"
  :eels   => "eel fishers who wished for the dark"
  :cart   => "carters who wished for the dark"
}

table who_at_home(errand: Errand) -> Str {
  :hay    => "mowers"
  :stray  => "out after strays"
  :stroll => "walkers"
  :eels   => "eel fishers"
  :cart   => "carters"
}

// These speak only of those who wished, since Wilf may have danced, and Duchess may have been
// found.
fn meaning(errand: Errand, extent: Extent) -> Str {
  match (errand, extent) {
    (:hay, :nobody) => "The grass is still standing, and the larks can keep it for another day."
    (:hay, :several) => """
      Where my light came in time, the grass is lying down and smells of summer. The rest will wait
      for the sun.
      """
    (:hay, :everybody) => "Every scythe is wet, and the whole country smells of cut grass."
    (:stray, :nobody) => """
      Their strays have had a night out on the fells, and will be standing somewhere obvious at
      breakfast.
      """
    (:stray, :several) => """
      Wherever I joined in the search, something that might have been a stone got up and bleated.
      Elsewhere there will be more looking after breakfast.
      """
    (:stray, :everybody) => "Every stray that they went out for has been found, and is not sorry."
    (:stroll, :nobody) => "They walked until they were tired, and took their steps home unused."
    (:stroll, :several) => """
      Whoever I lit in time went dancing, and will find grass in the bed. Whoever I didn’t had a
      good long walk.
      """
    (:stroll, :everybody) =>
      "They have all danced themselves to sleep, and their feet haven’t quite stopped."
    (:eels, :nobody) => """
      The eels saw me, and lay low. They are all still there, tying themselves in comfortable knots.
      """
    (:eels, :several) => """
      Wherever I left a line in the dark, the eels came up to it. Wherever I didn’t, somebody went
      home early and got warm.
      """
    (:eels, :everybody) => "The eels never knew that I was there, and every basket went home heavy."
    (:cart, :nobody) => """
      Every horse of theirs stopped in the road to look at me. Their loads will be late, but I have
      seldom been so admired.
      """
    (:cart, :several) => """
      Any horse that I left in the dark kept plodding. Any that I lit on its way out stopped to
      stare, and has something to think about.
      """
    (:cart, :everybody) =>
      "Their horses kept their heads down, and every load got where it was going."
  }
}

// The family is still in the kitchen, as the endings left them, and Duchess may be in the lane
// where nobody has looked yet. So all of this is still to come, and Ida has a part only if she is
// at home.
fn found(errand: Errand, is_ida_home: Bool) -> Str {
  match errand {
    :hay => """
      Joss will find a haycock by the cabbages, left over from somebody’s good night. He will smell
      a handful, as his father did.
      """
    :stray => """
      The shepherds have left a cheese by the path. “That’s never all for us,” Nan will say, and go
      for the knife.
      """
    :stroll if is_ida_home => """
      Somebody has danced past, and left a paper lantern. “Look, it’s still alight,” Ida will say,
      and hold it low for Kit to see.
      """
    :stroll => """
      Somebody has danced past, and left a paper lantern. Kit will find it still alight, and ask if
      it’s a relation of mine.
      """
    :eels => """
      There is a basket of eels under the window. Kit will find it, and give them all names, and Nan
      will wish that he hadn’t.
      """
    :cart if is_ida_home => """
      The carrier has left a parcel by the step. “That will be Nan’s wool,” Ida will say, and save
      the string.
      """
    :cart => """
      The carrier has left a parcel by the step. Nan will find that it’s her wool, and be glad of
      something to do with her hands.
      """
  }
}

fn missed(errand: Errand, is_ida_home: Bool) -> Str {
  match errand {
    :hay => """
      There is no haycock to spare for the Tolleys. Joss will look at the place where it would have
      stood, and think that Thursday will do.
      """
    :stray => """
      The shepherds have sent no cheese. Nan will look for it, and say that there’s always jam.
      """
    :stroll => """
      Nobody has left a paper lantern in the garden. Kit will look, just in case, and find a snail.
      """
    :eels => """
      There is no basket of eels today. Joss will say that it’s a pity, and Kit will be privately
      thankful.
      """
    :cart if is_ida_home => """
      The carrier’s parcel hasn’t come. “Tomorrow, then,” Ida will say, and Nan will say that wool
      keeps.
      """
    :cart => "The carrier’s parcel hasn’t come. Nan will look out for it, and say that wool keeps."
  }
}
