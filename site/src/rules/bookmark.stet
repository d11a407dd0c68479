// The reader's choices, which are all that is saved. The night is worked out again from them.
import json { Json }
import ./ground { Point }
import ./held { Detail, Held }
import ./hours { Hour, moonset }

// There is an aim for each hour that has passed, which is none if the clouds stayed shut.
// `left_behind` are the details that the moon has seen, and has then moved on without.
pub type Bookmark {
  pub readonly aims: List<Point?> = [],
  pub readonly held: Held = Held(),
  pub readonly left_behind: List<Detail> = [],
}
  // Nothing is held before it has been seen, or after it has been left behind. Saved text that
  // breaks this isn't read.
  // allow(slow-guard): no more than three are held.
  claim every detail in @held.details { detail.from <= @aims.size and not @left_behind.has(detail) }

pub Bookmark is Json

pub fn Bookmark.new() -> Bookmark {
  claim result.aims.is_empty() and result.held.details.is_empty()
  claim result.left_behind.is_empty()

  Bookmark {}
}

pub fn Bookmark.hour(self) -> Hour { min(@aims.size, moonset) }

// Whether a detail can be taken or put down in this hour.
pub fn Bookmark.offers(self, detail: Detail) -> Bool {
  detail.is_in_reach(@hour()) and not @left_behind.has(detail)
}

// This goes by the bookmark's own hour, since the tab that asks may be showing another.
pub fn Bookmark.toggle(edit self, detail: Detail) {
  spec before = old @held
  spec is_lost = (old @left_behind).has(detail)
  claim @aims == old @aims and @left_behind == old @left_behind
  claim if @aims.size > 1 or @aims.size < detail.from or is_lost { identical(@held, before) }
  claim if detail.from <= @aims.size <= 1 and not is_lost {
    @held.has(detail) == (not before.has(detail) and before.details.size < 3)
  }

  claim every other: Detail { other == detail or @held.has(other) == before.has(other) }

  if @offers(detail) { @held.toggle(detail, @hour()) }
}

// Adds a choice that was made after the `earlier` ones. It's dropped if those are no longer the
// bookmark's, so that a tab that has fallen behind can't undo what another has done.
pub fn Bookmark.pass_hour(edit self, earlier: [Point?], aim: Point?) {
  claim @aims == if old @aims == earlier and earlier.size < 8 { earlier + [aim] } else { old @aims }
  claim identical(@held, old @held)

  // She leaves behind just what she has seen and isn't holding.
  claim if @aims == old @aims {
    identical(self, old self)
  } else {
    every detail: Detail {
      @left_behind.has(detail) == (detail.from <= earlier.size and not @held.has(detail))
    }
  }

  if @aims != earlier or @hour() == moonset { return }
  @left_behind = Detail.all.filter(detail => detail.from <= @hour() and not @held.has(detail))
  @aims.push(aim)
}

// Begins a new night after moonset. Nobody is asked first, so an unfinished night has to be kept.
pub fn Bookmark.rise_again(edit self) {
  claim if old @aims.size < 8 { identical(self, old self) }
  claim if old @aims.size >= 8 { identical(self, Bookmark()) }

  if @hour() == moonset { self = Bookmark() }
}
