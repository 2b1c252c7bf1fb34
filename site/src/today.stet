// The player's local date.
import locale
import time { Date }

pub var date = local_date()

fn local_date() -> Date {
  locale.local_date(Clock.now()) else panic("the browser doesn't know its own time zone")
}

// Timers are late in a tab that has been asleep, so whatever depends on the date calls this first.
pub fn refresh() { @date = local_date() }

// Midnight is on the minute in every zone. Looking each minute also notices a change of zone.
task keep_up {
  loop {
    await sleep(1m - Duration.from_ms(Clock.now().ms().floor_mod(1m.ms())))
    refresh()
  }
}
