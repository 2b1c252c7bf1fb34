// The dialog for choosing a day's pools, a month at a time.
import icons { Icon }
import time { Date, YearMonth, month_names }
import widgets/dialog
import ./chooser { Tides }
import ./game { pearls }
import ./month { opening_month, weeks_of }
import ./panel/panel { Pearls, StreakLine }
import ./session
import ./tide { Depth, Tide, can_be_chosen, first_day }
import ./today

const weekdays: List<Text> = [
  "Monday", "Tuesday", "Wednesday", "Thursday", "Friday", "Saturday", "Sunday",
]

pub view Calendar(on.close) {
  var shown = opening_month(session.open_tide?.date, today.date)
  var chosen: Date? = none
  live has_earlier = @shown > first_day.year_month()
  live has_later = @shown < today.date.year_month()

  fn turn(months: Int) {
    @shown = @shown.plus_months(months) else panic("there's no such month")
    @chosen = none

    // A button that has reached its end is disabled, and can't keep the focus.
    if not (if months < 0 { @has_earlier } else { @has_later }) { Window.focus("month") }
  }

  fn choose(day: Date) {
    @chosen = day
    Window.focus("chosen-day")
    Window.scroll_into_view("offers")
  }

  fn open(id: Str) {
    session.open(id)
    on.close()
  }

  <dialog.Dialog class="calendar" aria-label="Tide calendar" on.close={on.close()}>
    <header>
      <h2>"Tide calendar"</h2>
      <button class="ghost" on.click={on.close()}>"Close"</button>
    </header>
    <StreakLine/>
    <p class="legend muted">
      <span role="img" aria-label="A check mark"><CountedMark/></span>
      "means a pool was won on that very day, so the day counts toward the streak."
    </p>
    <div class="months">
      <button
        class="icon"
        aria-label="Previous month"
        disabled={not @has_earlier}
        on.click={turn(-1)}
      >
        <Icon name={icons.chevron_left}/>
      </button>
      <h3 id="month" tabindex="-1" aria-live="polite">
        "{month_names[@shown.month - 1]} {@shown.year}"
      </h3>
      <button class="icon" aria-label="Next month" disabled={not @has_later} on.click={turn(1)}>
        <Icon name={icons.chevron_right}/>
      </button>
    </div>
    <table aria-labelledby="month">
      <thead>
        <tr>
          for name in weekdays { <th scope="col" abbr={name}>{name.first_bytes(3)}</th> }
        </tr>
      </thead>
      <tbody>
        for row, week in weeks_of(@shown) key row {
          <tr>
            for column, cell in week key column {
              <td>
                if cell is some(day) {
                  <Day day={day} aria-pressed={@chosen == day} on.click={choose(day)}/>
                }
              </td>
            }
          </tr>
        }
      </tbody>
    </table>
    <div id="offers">
      if @chosen is some(day) and can_be_chosen(day, today.date) {
        <h3 id="chosen-day" tabindex="-1">{day_name(day)}</h3>
        <Tides date={day} title_start="The" on.choose={open(value)}/>
      } else {
        <p class="muted">"Choose a day. Its tide's pearls are above its deep tide's."</p>
      }
    </div>
  </dialog.Dialog>
}

fn day_name(day: Date) -> Text { "{month_names[day.month - 1]} {day.day}, {day.year}" }

// How far the player has got with a pool.
type Standing = begun | earned(pearls: Int)

fn standing_in(tide: Tide) -> Standing {
  if session.best_snips(tide.id()) is some(snips) { return :earned(pearls(snips, tide.depth.par)) }
  if session.has_moves(tide.id()) { :begun } else { :earned(0) }
}

view CountedMark() {
  <span class="counted"><Icon name={icons.check}/></span>
}

view Day(day: Date, ...button) {
  live is_open = can_be_chosen(day, today.date)
  live counts = session.counted_days.has(day.day_number())

  <button
    class="plain day"
    disabled={not @is_open}
    aria-current={if day == today.date { "date" } else { none }}
    ...
  >
    <span class="date" aria-hidden="true">
      <b>"{day.day}"</b>
      if @counts { <CountedMark/> }
    </span>
    <span class="sr-only">{day_name(day)}</span>
    if @is_open {
      for depth in Depth.all {
        <span class="standing {depth.name}">
          <span class="sr-only">", {depth.noun} "</span>
          match standing_in(Tide { date: day, depth }) {
            :begun => <small>"begun"</small>
            :earned(count) => <Pearls count={count}/>
          }
        </span>
      }
    }
    if @counts { <span class="sr-only">", counts toward the streak"</span> }
  </button>
}
