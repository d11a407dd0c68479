// The few nights that are written out by hand.
//
// A plan that the light starts may begin in any of several hours, and is cut short by morning, so
// its first stops carry the story. Its `why` has to be true anywhere along the path that was lit.
import ../country/atlas { atlas }
import ../country/places { Place }
import ../rules/doing { Doing }
import ../rules/plan { Stop }

pub fn stop(place: Place, doing: Doing, closely: Str) -> Stop {
  Stop { place: atlas.step(place), doing, closely }
}

// A stop under the roof of one of the houses in Pump Lane.
pub fn at_home(house: Int, doing: Doing, closely: Str) -> Stop {
  Stop { place: atlas.houses[house].inside, doing, closely }
}
