// The column beside the pool: what's wanted, how the game is going, and the moves.
import icons { Icon }
import ../advice { advice }
import ../game { pearls }
import ../hints/hint
import ../session
import ../starfish { place_count }
import ../tide { Tide, can_be_chosen }
import ../today
import ./roster { Roster }

pub view Panel(on.browse) {
  <div class="column">
    <div class="panel">
      if session.has_lost_progress {
        <p class="alert warning" role="alert">"Some of your saved progress couldn't be read."</p>
      }
      <Goal/>
      if session.game.is_won() { <Victory on.browse={on.browse()}/> } else { <Notice/> }
      <Roster/>
    </div>
    <Tools/>
  </div>
}

// Where there's room, these stay put as the panel scrolls, so a hint is here and not in the notice.
view Tools() {
  <div class="tools">
    <p class="hint" role="status">{hint.message else ""}</p>
    <button disabled={session.game.is_won()} on.click={hint.ask()}>
      <Icon name={icons.lightbulb}/>
      if hint.can_spell { "Spell it" } else { "Hint" }
    </button>
    <button disabled={not session.can_undo} on.click={session.undo()}>
      <Icon name={icons.undo_2}/>"Undo"
    </button>
    <button disabled={session.game.moves.is_empty()} on.click={session.start_over()}>
      <Icon name={icons.rotate_ccw}/>"Start over"
    </button>
  </div>
}

view Goal() {
  live progress = session.game.progress()

  <div class="goal">
    <p class="eyebrow" class.dated={session.open_tide is not none}>{session.level.title}</p>
    <h2>"The pool wants five " <em>{session.level.subject.title}</em></h2>
    <div class="figures">
      <span class="pips" aria-hidden="true">
        for place in 0..place_count { <i class.lit={place < @progress}></i> }
      </span>
      <span id="progress">"{@progress} of {place_count} on one starfish"</span>
      <span id="snips">
        "{session.game.snips().with_noun("snip", "snips")} · par {session.level.par}"
      </span>
    </div>
  </div>
}

// A pool's tip is about its first words, so it only shows until the first move.
view Notice() {
  <p class="notice" role="status">
    if session.game.moves.is_empty() {
      {session.level.tip}
    } else {
      {
        advice(session.game, session.lexicon)
          else "Choose an arm to snip. Gold arms are already wanted."
      }
    }
  </p>
}

view Victory(on.browse) {
  live snips = session.game.snips()
  live par = session.level.par

  // If Undo has brought the win back, a second press of Enter has to reach Undo too.
  live takes_focus = not session.is_restored

  <div class="victory" id="victory" on.mount={Window.scroll_into_view("victory")}>
    <Pearls count={pearls(@snips, @par)}/>
    <h2>"The pool has its five"</h2>
    <p role="status">{summary(@snips, @par)}</p>
    if session.open_tide is not none { <StreakLine/> }
    if session.level.next() is some(next) {
      <button autofocus={@takes_focus} on.click={session.open(next.id)}>"Next pool"</button>
    } else if session.open_tide is some(tide)
        and tide.depth == :ordinary
        and can_be_chosen(tide.date, today.date) {
      <button autofocus={@takes_focus} on.click={session.open(Tide { ..tide, depth: :deep }.id())}>
        "Go deeper"
      </button>
      <button class="secondary" on.click={on.browse()}>"Choose another pool"</button>
    } else {
      <button autofocus={@takes_focus} on.click={on.browse()}>"Choose another pool"</button>
    }
  </div>
}

fn summary(snips: Int, par: Int) -> Text {
  standing = if snips < par {
    "which beats par!"
  } else if snips == par {
    "right on par."
  } else {
    "{snips - par} over par."
  }

  "You took {snips.with_noun("snip", "snips")}, {standing}"
}

pub view Pearls(count: Int) {
  <span class="pearls" role="img" aria-label="{count} of 3 pearls">
    for index in 0..3 { <i class.lit={index < count}></i> }
  </span>
}

pub view StreakLine() {
  <p class="streak">"Streak {session.streak.current}, longest {session.streak.longest}"</p>
}
