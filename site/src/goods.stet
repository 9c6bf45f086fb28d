import ./geometry { Vec, vec }

// What the shop sells. Each thing is a rectangle with rounded corners, measured in centimeters.
// `bounce` is the share of its speed that survives a hit, and `sharpness` is how deeply its corners
// dent plastic.
pub table Kind | label: Str | plural: Str | grams: u16 | width: F64 | height: F64 | rounding: F64
    | bounce: F64 | sharpness: F64 {
  orange | "Orange" | "Oranges" | 300  | 8.4  | 8.4  | 4.2 | 0.72 | 0.0
  can    | "Can"    | "Cans"    | 1000 | 8.4  | 11.6 | 1.3 | 0.2  | 0.15
  box    | "Box"    | "Boxes"   | 1200 | 12.5 | 18.0 | 0.5 | 0.1  | 1.0
  milk   | "Milk"   | "Milk"    | 2100 | 10.5 | 21.0 | 3.0 | 0.12 | 0.0
  melon  | "Melon"  | "Melons"  | 4000 | 19.0 | 19.0 | 9.5 | 0.3  | 0.0
}

// The path is wider than it looks from the side. A loose orange takes its near edge, and so gets
// past whatever else has fallen.
pub fn Kind.rolls_in_front(self) -> Bool { self == :orange }

// Where the middle of each one goes, from the middle of a floor of this width, to pack them in
// rows.
pub fn in_rows(kinds: [Kind], width: F64) -> List<Vec> {
  var places = List<Vec>(), used = 0.0, floor = -0.4, tallest = 0.0
  for kind in kinds {
    if used + kind.width > width { (used, floor, tallest) = (0.0, floor - tallest, 0.0) }
    places.push(vec(used + (kind.width - width) / 2.0, floor - kind.height / 2.0))
    used += kind.width
    tallest = max(tallest, kind.height)
  }

  places
}

// A weight as the page shows it, such as "2.1 kg". Every grocery weighs a multiple of 100 grams.
pub fn kilos(grams: Int) -> Text { "{grams / 1000}.{grams % 1000 / 100} kg" }

expect kilos(0) == "0.0 kg" and kilos(300) == "0.3 kg" and kilos(12_100) == "12.1 kg"
expect Kind.all.all(kind => kind.grams % 100 == 0)
