// The people who work here. Each has their own initial, so that no route is known by color alone.

pub table Person | label: Str | color: Literal {
  mia            | "Mia"      | "#5ee1ff"
  otto           | "Otto"     | "#b6f25c"
  raj            | "Raj"      | "#d3a6ff"
  sam            | "Sam"      | "#ffe98a"
  tess           | "Tess"     | "#ffa3d1"
  vik            | "Vik"      | "#4be3b0"
  noor           | "Noor"     | "#ffab66"
  zoe            | "Zoe"      | "#8fabff"
  kit            | "Kit"      | "#f2f4f8"
  pia            | "Pia"      | "#f277ff"
}

// The person who walks a puzzle's route at this position.
pub fn who(person: Int) -> Person { Person.all[person] }

pub fn Person.initial(self) -> Text { @label.first_bytes(1) }

// Names some people, as in "Mia, Otto and Raj".
pub fn names(people: [Int]) -> Text {
  labels = people.map(person => who(person).label)
  if labels.size <= 2 { return labels.join(" and ") }
  "{labels[..labels.size - 1].join(", ")} and {labels[labels.size - 1]}"
}

expect names([0, 1, 2]) == "Mia, Otto and Raj"

pub fn list_text(sparks: [Int], separator: Str = ", ") -> Text {
  sparks.map(spark => "{spark}").join(separator)
}
