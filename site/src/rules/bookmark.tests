type Move = toggle(Detail) | rise

test "a detail can be held only if the moon has never risen without it since she saw it" (
  moves: List<Move>,
) {
  var bookmark = Bookmark(), lost = Set<Detail>()
  for move in moves {
    before = copy bookmark
    match move {
      :toggle(detail) => {
        bookmark.toggle(detail)
        if detail.from <= before.hour() <= 1 and not lost.has(detail) {
          can_take = not before.held.has(detail) and before.held.details.size < 3
          expect bookmark.held.has(detail) == can_take
        }
      }
      :rise => {
        bookmark.pass_hour(before.aims, none)
        for detail in Detail.all {
          if detail.from <= before.hour() and not before.held.has(detail) { lost.add(detail) }
        }
      }
    }

    // It makes no difference if the page is reloaded.
    bookmark = json.decode<Bookmark>(json.encode(bookmark))
    expect bookmark.held.details.all(detail => not lost.has(detail))
  }
}
