// The dialog for choosing a pool.
import widgets/dialog
import ./daily
import ./game { pearls }
import ./levels { Level, levels }
import ./panel/panel { Pearls, StreakLine }
import ./session
import ./today

pub view Chooser(on.close) {
  live todays = daily.level_on(today.date)

  fn choose(level: Level) {
    session.open(level.id)
    on.close()
  }

  <dialog.Dialog class="chooser" aria-label="Pools" on.close={on.close()}>
    <header>
      <h2>"Choose a pool"</h2>
      <button class="ghost" on.click={on.close()}>"Close"</button>
    </header>
    <StreakLine/>
    <div class="pools">
      <Choice
        class="daily"
        level={Level { ..@todays, title: "Today's tide" }}
        on.choose={choose(@todays)}
      />
      for level in levels { <Choice level={level} on.choose={choose(level)}/> }
    </div>
  </dialog.Dialog>
}

view Choice(level: Level, on.choose, ...button) {
  live best = session.best_snips(level)

  <button class="plain" aria-current={level.id == session.level.id} on.click={on.choose()} ...>
    <b>{level.title}</b>
    <small>"Five {level.subject.title}"</small>
    <span>
      <Pearls count={if @best is some(snips) { pearls(snips, level.par) } else { 0 }}/>
      <small>
        if @best is some(snips) { "Best {snips}, par {level.par}" } else { "Par {level.par}" }
      </small>
    </span>
  </button>
}
