// The dialog for choosing a pool.
import icons { Icon }
import time { Date }
import widgets/dialog
import ./game { pearls }
import ./levels { Level, level_of, levels }
import ./panel/panel { Pearls, StreakLine }
import ./session
import ./tide { Depth, Tide }
import ./today

pub view Chooser(on.close, on.calendar) {
  fn choose(id: Str) {
    session.open(id)
    on.close()
  }

  <dialog.Dialog class="chooser" aria-label="Pools" on.close={on.close()}>
    <header>
      <h2>"Choose a pool"</h2>
      <button class="ghost" on.click={on.close()}>"Close"</button>
    </header>
    <div class="row">
      <StreakLine/>
      <button on.click={on.calendar()}>
        <Icon name={icons.calendar_days}/>"Tide calendar"
      </button>
    </div>
    <Tides date={today.date} title_start="Today's" on.choose={choose(value)}/>
    <div class="pools">
      for level in levels { <Choice level={level} on.choose={choose(level.id)}/> }
    </div>
  </dialog.Dialog>
}

// A day's two pools, side by side. It sends the id of the one that's chosen.
pub view Tides(date: Date, title_start: Str, on.choose: Text) {
  live pools = Depth.all.map(depth => Level {
    ..level_of(Tide { date, depth }),
    title: "{title_start} {depth.noun}",
  })

  <div class="pools tides">
    for level in @pools {
      <Choice class="daily" level={level} on.choose={on.choose(level.id)}/>
    }
  </div>
}

view Choice(level: Level, on.choose, ...button) {
  live best = session.best_snips(level.id)

  <button class="plain" aria-current={level.id == session.level.id} on.click={on.choose()} ...>
    <b>{level.title}</b>
    <small>"Five {level.subject.title}"</small>
    <span>
      <Pearls count={if @best is some(snips) { pearls(snips, level.par) } else { 0 }}/>
      <small>
        if @best is some(snips) { "Best {snips}, par {level.par}" } else { "Par {level.par}" }
      </small>
    </span>
  </button>
}
