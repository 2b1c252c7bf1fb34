// The dialog for choosing a pool.
import icons { Icon }
import time { Date }
import widgets/dialog
import ./daily_stock { subject_on }
import ./game { pearls }
import ./levels { levels }
import ./panel/panel { Pearls, StreakLine }
import ./session
import ./subjects { Subject }
import ./tide { Depth, Tide }
import ./today

pub view Chooser(on.close, on.calendar) {
  fn choose(id: Str) {
    session.open(id)
    on.close()
  }

  <dialog.Dialog class="chooser" aria-label="Pools" on.close={on.close()}>
    <header>
      <h2>"Choose a pool"</h2>
      <button class="ghost" on.click={on.close()}>"Close"</button>
    </header>
    <div class="row">
      <StreakLine/>
      <button on.click={on.calendar()}>
        <Icon name={icons.calendar_days}/>"Tide calendar"
      </button>
    </div>
    <Tides date={today.date} title_start="Today's" on.choose={choose(value)}/>
    <div class="pools">
      for level in levels {
        <Choice
          pool_id={level.id}
          name={level.title}
          subject={level.subject}
          par={level.par}
          on.choose={choose(level.id)}
        />
      }
    </div>
  </dialog.Dialog>
}

// A day's two pools, side by side. It sends the id of the one that's chosen. Neither is drawn until
// then, since a deep tide takes a moment.
pub view Tides(date: Date, title_start: Str, on.choose: Text) {
  live subject = subject_on(date)

  <div class="pools tides">
    for depth in Depth.all {
      id = Tide { date, depth }.id()
      <Choice
        class="tide"
        pool_id={id}
        name="{title_start} {depth.noun}"
        subject={@subject}
        par={depth.par}
        on.choose={on.choose(id)}
      />
    }
  </div>
}

view Choice(pool_id: Str, name: Str, subject: Subject, par: Int, on.choose, ...button) {
  live best = session.best_snips(pool_id)

  <button class="plain" aria-current={pool_id == session.level.id} on.click={on.choose()} ...>
    <b>{name}</b>
    <small>"Five {subject.title}"</small>
    <span>
      <Pearls count={if @best is some(snips) { pearls(snips, par) } else { 0 }}/>
      <small>
        if @best is some(snips) { "Best {snips}, par {par}" } else { "Par {par}" }
      </small>
    </span>
  </button>
}
