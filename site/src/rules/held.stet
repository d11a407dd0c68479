// The small details that the moon may carry up with her.
import json { Json }
import ./hours { Hour }

// hours.stet says why the claims write this as 3.
pub const most_held = 3

// After ten o'clock the moon is too high to take hold of anything, or to put it down.
pub const last_hour_in_reach = 1

// Each detail is carried by one person, whose id is `owner`, and is first seen in the hour `from`.
pub table Detail | thing: Str          | owner: Int | from: Int {
  bell           | "a sheep’s bell"    | 0          | 0
  jar            | "a jam jar"         | 1          | 0
  ticket         | "a railway ticket"  | 2          | 0
  ribbon         | "a black ribbon"    | 3          | 0
  matchbox       | "a matchbox"        | 4          | 1
  fiddle         | "a fiddle"          | 5          | 1
  watch          | "a midwife’s watch" | 6          | 1
}

pub Detail is Json

pub fn Detail.is_in_reach(self, hour: Hour) -> Bool { @from <= hour <= last_hour_in_reach }

pub type Held { pub readonly details: List<Detail> }
  claim @details.size <= 3
  // allow(slow-guard): the claim above keeps the list to three.
  claim every j in 0..@details.size {
    every i in 0..j { @details[i] != @details[j] }
  }

pub Held is Json

pub fn Held.new() -> Held { Held { details: [] } }

pub fn Held.has(self, detail: Detail) -> Bool { @details.has(detail) }
pub fn Held.is_full(self) -> Bool { @details.size == most_held }

// Takes hold of a detail, if it's in reach and there is room, or lets go of one that's held.
pub fn Held.toggle(edit self, detail: Detail, hour: Hour) {
  spec was_held = (old self).has(detail)
  claim if hour > 1 or hour < detail.from { identical(self, old self) }
  claim if detail.from <= hour <= 1 { @has(detail) == (not was_held and old @details.size < 3) }
  claim every other: Detail { other == detail or @has(other) == (old self).has(other) }

  if not detail.is_in_reach(hour) { return }
  if @details.find(detail) is some(at) {
    _ = @details.remove(at)
  } else if not @is_full() {
    @details.push(detail)
  }
}

test "a fourth detail is refused until one is let go" {
  var held = Held()
  for detail in Detail.all { held.toggle(detail, 1) }
  expect held.details == [:bell, :jar, :ticket]
  held.toggle(:jar, 1)
  held.toggle(:watch, 1)
  expect held.details == [:bell, :ticket, :watch]
}

test "saved text can't smuggle in a fourth" {
  expect json.try_decode<Held>(`{"details":["bell","jar","ticket"]}`) is not none
  expect json.try_decode<Held>(`{"details":["bell","jar","ticket","watch"]}`) is none
}
