// The Tolleys, who are the four people in the kitchen.
import ./held { Detail }

// They are the first people in the country, in this order.
pub table Tolley | first_name: Str | detail: Detail {
  joss           | "Joss"          | :bell
  kit            | "Kit"           | :jar
  ida            | "Ida"           | :ticket
  nan            | "Nan"           | :ribbon
}

pub fn Tolley.id(self) -> Int { @detail.owner }

pub fn has_person(id: Int) -> Bool { Tolley.all.any(it => it.id() == id) }
pub fn has_detail(detail: Detail) -> Bool { has_person(detail.owner) }
