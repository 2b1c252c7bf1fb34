// Each date has two pools. This names them, without drawing them.
import time { Date }

// Progress is saved under ids that begin with the prefix, so it mustn't change. "daily-" is from
// before there were deep tides.
pub table Depth | prefix: Str | par: Int | noun: Str {
  ordinary      | "daily-"    | 3        | "tide"
  deep          | "deep-"     | 4        | "deep tide"
}

pub data Tide { date: Date, depth: Depth }

pub const first_day = Date { year: 2026, month: 1, day: 1 }

pub fn can_be_chosen(day: Date, today: Date) -> Bool {
  claim result == (day.year >= 2026 and not day.is_after(today))

  first_day <= day <= today
}

pub fn Tide.id(self) -> Text { "{@depth.prefix}{@date}" }

pub fn tide_with_id(id: Str) -> Tide? {
  claim every tide: Tide { (result == tide) == (id == tide.id()) }

  if id.strip_prefix(Depth.ordinary.prefix) is some(date) {
    return Tide { date: try Date.parse(date), depth: :ordinary }
  }

  Tide { date: try Date.parse(try id.strip_prefix(Depth.deep.prefix)), depth: :deep }
}

expect tide_with_id("daily-2027-03-01")?.depth == :ordinary
expect tide_with_id("deep-2027-03-01")?.id() == "deep-2027-03-01"
expect tide_with_id(each("deep-2027-02-30", "deep-2027-3-1", "deep-", "2027-03-01")) is none
