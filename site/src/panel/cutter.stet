// The form for choosing where to cut an arm, and for typing what its two parts grow into.
import icons { Icon }
import ../draft { Draft }
import ../growth { Cut, Side }
import ../pool { Arm }
import ../session
import ./regrowth { RegrowthField, field_id }
import ./roster { arm_id }

pub view Cutter(draft: Draft) {
  live word = draft.word
  live offered = session.lexicon.offered_cuts(@word)
  live has_room = session.game.pool.free_berth() is not none

  <div class="cutter" id="cutter">
    <div class="letters" role="group" aria-label="Where to cut {@word.upper_ascii()}">
      for index, letter in @word.upper_ascii().bytes key index {
        if @has_room and @offered.has(index) { <Scissors draft={draft} at={index}/> }
        <span>"{Char(letter)}"</span>
      }
    </div>
    if draft.cut is some(cut) {
      <GrowForm key="{arm_id(draft.arm)}-{cut.stump}" draft={draft} cut={cut}/>
    } else if @offered.is_empty() {
      <p>
        "This word can't be cut. Wherever you snip it, one part has no other word to grow into."
      </p>
    } else if not @has_room {
      <p>"There's no room for a loose piece. Join two starfish, or release one, first."</p>
    } else {
      <p>"Choose where to snip. Scissors show wherever both parts can grow into something new."</p>
    }
  </div>
}

view Scissors(draft: Draft, at: Int) {
  <button
    class="scissors"
    aria-label="Snip after {draft.word.first_bytes(at).upper_ascii()}"
    aria-pressed={draft.cut?.stump.size == at}
    on.click={begin_cut(draft.arm, at)}
  >
    <Icon name={icons.scissors}/>
  </button>
}

pub fn begin_cut(arm: Arm, at: Int) {
  session.choose_cut(arm, at)
  Window.scroll_into_view("cutter")

  // On a phone, the keyboard would hide the pool before the player had looked at this cut.
  if not Window.matches_media("(pointer: coarse)") { Window.focus(field_id(:stump)) }
}

pub fn put_down() {
  arm = copy (session.draft else return).arm
  session.cancel()
  Window.focus(arm_id(arm))
}

view GrowForm(draft: Draft, cut: Cut) {
  // The side that stopped the latest try at growing.
  var blocker: Side? = none

  fn grow() {
    if draft.finished(session.lexicon) is some(snip) {
      Window.focus(arm_id(snip.arm))
      session.play(:snip(snip))
      return
    }

    side: Side = if draft.attempt_for(:stump, session.lexicon)?.verdict == :ready {
      :piece
    } else {
      :stump
    }

    @blocker = side
    Window.focus(field_id(side))
  }

  <form on.submit={grow()} on.input={@blocker = none}>
    for side in Side.all {
      <RegrowthField
        cut={cut}
        side={side}
        typed={draft.typed(side)}
        is_blocking={@blocker == side}
      />
    }
    <footer>
      <button type="button" class="ghost" on.click={put_down()}>"Cancel"</button>
      <button id="grow-both" class="primary">"Grow both"</button>
    </footer>
  </form>
}
