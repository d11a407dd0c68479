// The reader's choices, which are all that is saved. The night is worked out again from them.
import json { Json }
import ./ground { Point }
import ./held { Detail, Held }
import ./hours { Hour, moonset }

// There is an aim for each hour that has passed, which is none if the clouds stayed shut.
pub type Bookmark { pub readonly aims: List<Point?> = [], pub readonly held: Held = Held() }
  // Nothing is held before it has been seen. Saved text that breaks this isn't read.
  claim every detail in @held.details { detail.from <= @aims.size }

pub Bookmark is Json

pub fn Bookmark.new() -> Bookmark {
  claim result.aims.is_empty() and result.held.details.is_empty()

  Bookmark {}
}

pub fn Bookmark.hour(self) -> Hour { min(@aims.size, moonset) }

// This goes by the bookmark's own hour, since the tab that asks may be showing another.
pub fn Bookmark.toggle(edit self, detail: Detail) {
  spec before = old @held
  claim @aims == old @aims
  claim if @aims.size > 1 or @aims.size < detail.from { identical(@held, before) }
  claim if detail.from <= @aims.size <= 1 {
    @held.has(detail) == (not before.has(detail) and before.details.size < 3)
  }

  claim every other: Detail { other == detail or @held.has(other) == before.has(other) }

  @held.toggle(detail, @hour())
}

// Adds a choice that was made after the `earlier` ones. It's dropped if those are no longer the
// bookmark's, so that a tab that has fallen behind can't undo what another has done.
pub fn Bookmark.pass_hour(edit self, earlier: [Point?], aim: Point?) {
  claim @aims == if old @aims == earlier and earlier.size < 8 { earlier + [aim] } else { old @aims }
  claim identical(@held, old @held)

  if @aims == earlier and @hour() < moonset { @aims.push(aim) }
}

// Begins a new night after moonset. Nobody is asked first, so an unfinished night has to be kept.
pub fn Bookmark.rise_again(edit self) {
  claim if old @aims.size < 8 { identical(self, old self) }
  claim if old @aims.size >= 8 { @aims.is_empty() and @held.details.is_empty() }

  if @hour() == moonset { self = Bookmark() }
}
