// The list of the pool's starfish. It offers every move, so the game can be played without the
// canvas.
import icons { Icon }
import ../advice { instruction }
import ../pool { Arm }
import ../session
import ../species { species_in }
import ../starfish { Starfish, place_count }
import ./cutter { Cutter }

pub view Roster() {
  <ul class="roster" aria-label="Starfish" tabindex="-1">
    for berth, resident in session.game.pool.berths key berth {
      if resident is some(animal) {
        <Card berth={berth} animal={animal}/>
      } else if not session.game.is_won() {
        <li class="vacancy">"Room for one more"</li>
      }
    }
  </ul>
}

pub fn arm_id(arm: Arm) -> HtmlName { "arm-{arm.berth}-{arm.place}" }

view Card(berth: Int, animal: Starfish) {
  live species = species_in(berth)

  <li class="animal species-{@species.name}">
    <header>
      <h3>"{@species.label} starfish"</h3>
      if not session.game.is_won() { <Actions berth={berth}/> }
    </header>
    <div class="arms">
      for place in 0..animal.arms.size { <ArmButton arm={Arm { berth, place }} animal={animal}/> }
      for _ in animal.arms.size..place_count {
        <span class="empty-place" role="img" aria-label="Empty place"></span>
      }
    </div>
    if session.draft is some(draft) and draft.arm.berth == berth { <Cutter draft={draft}/> }
  </li>
}

view Actions(berth: Int) {
  for join in session.game.pool.joins() key instruction(join) {
    if join is :join(from, into) and from == berth {
      <button class="small" aria-label={instruction(join)} on.click={session.play(join)}>
        "Join {species_in(into).label}"
      </button>
    }
  }
  if session.game.pool.can_release(berth) {
    <button
      class="small ghost"
      aria-label={instruction(:release(berth))}
      on.click={session.play(:release(berth))}
    >
      "Release"
    </button>
  }
}

view ArmButton(arm: Arm, animal: Starfish) {
  live word = animal.arms.get(arm.place) else ""
  live is_wanted = arm.place < animal.arms.size and animal.counts(arm.place, session.game.wanted)
  live is_twin = not @is_wanted and session.game.wanted.has(@word)

  <button
    id={arm_id(arm)}
    class="arm"
    class.wanted={@is_wanted}
    title={if @is_wanted { "A wanted word" } else { none }}
    aria-expanded={session.draft?.arm == arm}
    disabled={session.game.is_won()}
    on.click={session.toggle_arm(arm)}
  >
    if @is_wanted { <Icon name={icons.check}/> }
    {@word.upper_ascii()}
    if @is_twin { <small>" (twin)"</small> }
  </button>
}
