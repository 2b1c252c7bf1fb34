// The starfish in each berth has its own color, by which the page names it.
pub table Species | label: Str | light: Str | skin: Str | dark: Str {
  red             | "Red"      | "#f4795b"  | "#d6432f" | "#8f2219"
  purple          | "Purple"   | "#b080ea"  | "#8148cc" | "#4d2489"
  blue            | "Blue"     | "#5f9cf5"  | "#2c5fd0" | "#183586"
}

pub fn species_in(berth: Int) -> Species { Species.all[berth] }
