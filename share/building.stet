// How a building is described. A form shows the message that follows each `where`.

pub type Name = Text
  where not it.is_blank() and it.char_count() <= 80, "Enter a name of up to 80 characters."

pub type Note = Text where it.char_count() <= 500, "Keep this to 500 characters."

// Anyone can search, and each word is looked for in each building. This leaves room for a whole
// name, town and kind.
pub const longest_search = 200

pub type Search = Text where it.char_count() <= longest_search, "Search for fewer words."

pub table BuildingKind | label: Str {
  government           | "Government office"
  health               | "Hospital or clinic"
  court                | "Court or police station"
  education            | "School, college or library"
  transport            | "Station or terminus"
  commerce             | "Bank, market or shop"
  worship              | "Place of worship"
  other                | "Other public building"
}

pub data BuildingDetails {
  name: Name,
  town: Name,
  kind: BuildingKind = :government,
  note: Note = "",
}
