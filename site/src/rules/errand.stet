// The five reasons that a stranger has to be out, and the wish that goes with each.
import ./doing { Doing }

pub type Wish = light | dark

// Each errand is one thing in the dark, and another once the light has found it. They are dealt out
// by their position, so another order would change every saved night.
pub table Errand | purpose: Str                     | doing: Doing | lit_purpose: Str               | lit_doing: Doing {
  eels           | "fish for eels while it’s dark"  | :fishing     | "give up on the eels"          | :sitting_up
  hay            | "see if there’s light to mow by" | :waiting     | "mow by moonlight"             | :mowing
  stray          | "look for a stray on the fell"   | :searching   | "sit a while, now it’s found"  | :resting
  stroll         | "walk until sleep comes"         | :walking     | "dance on the green"           | :dancing
  cart           | "lead a cart along the road"     | :walking     | "pull up and look at the moon" | :resting
}

// Eels don't feed by moonlight, and the carters' horses stop to stare.
pub table Errand.wish(self) -> Wish {
  :hay or :stray or :stroll => :light
  :eels or :cart            => :dark
}
