// What the shop sells. Each thing is a rectangle with rounded corners, measured in centimeters.
// `bounce` is the share of its speed that survives a hit, and `sharpness` is how deeply its corners
// dent plastic.
pub table Kind | label: Str | plural: Str | grams: u16 | width: F64 | height: F64 | rounding: F64
    | bounce: F64 | sharpness: F64 {
  orange | "Orange" | "Oranges" | 300  | 8.4  | 8.4  | 4.2 | 0.72 | 0.0
  can    | "Can"    | "Cans"    | 1000 | 8.4  | 11.6 | 1.3 | 0.2  | 0.15
  box    | "Box"    | "Boxes"   | 1200 | 12.5 | 18.0 | 0.5 | 0.1  | 1.0
  milk   | "Milk"   | "Milk"    | 2100 | 10.5 | 21.0 | 3.0 | 0.12 | 0.0
  melon  | "Melon"  | "Melons"  | 4000 | 19.0 | 19.0 | 9.5 | 0.3  | 0.0
}

pub fn Kind.is_round(self) -> Bool { self is :orange | :melon }

// A weight as the page shows it, such as "2.1 kg". Every grocery weighs a multiple of 100 grams.
pub fn kilos(grams: Int) -> Text { "{grams / 1000}.{grams % 1000 / 100} kg" }

expect kilos(0) == "0.0 kg" and kilos(300) == "0.3 kg" and kilos(12_100) == "12.1 kg"
expect Kind.all.all(kind => kind.grams % 100 == 0)
