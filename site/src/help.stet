// The dialog that explains the game.
import widgets/dialog

pub view Help(on.close) {
  <dialog.Dialog class="help" aria-label="How to play" on.close={on.close()}>
    <header>
      <h2>"How to play"</h2>
      <button class="ghost" on.click={on.close()}>"Close"</button>
    </header>
    <p>
      "Every arm is a word. Breed one starfish whose five arms are five different words that the pool wants. Wanted words turn gold."
    </p>
    <p class="example" role="img" aria-label="PLANET, cut after PLAN, regrows as PLANK and COMET">
      <span class="arm species-red">"PLAN / ET"</span>
      "→"
      <span class="arm species-red"><span>"PLAN"<u>"K"</u></span></span>
      "+"
      <span class="arm wanted"><span><u>"COM"</u>"ET"</span></span>
    </p>
    <dl>
      <dt>"Snip"</dt>
      <dd>
        "Click an arm where you want to cut it. A cut is offered only if both parts can become another word, and there's room for a new starfish."
      </dd>
      <dt>"Regrow"</dt>
      <dd>
        "Type a new ending for the stump, and a new beginning for the loose piece, which becomes a new starfish. Neither can be the word that you cut."
      </dd>
      <dt>"Plurals"</dt>
      <dd>
        "A plural in S, ES or IES is taken as its singular, so SOCKS grows as SOCK. A listed word such as TRUNKS is always itself."
      </dd>
      <dt>"Join"</dt>
      <dd>
        "Drag one starfish onto another. They become one, if they have no more than five arms in all."
      </dd>
      <dt>"Release"</dt>
      <dd>"Drag a starfish out to sea to make room."</dd>
      <dt>"Par"</dt>
      <dd>
        "Only snips are counted. Match par for three pearls, or come within two for two. Peeks, hints and Undo are free."
      </dd>
      <dt>"Calendar"</dt>
      <dd>
        "Every day has two pools. Pools leads to the tide calendar, where you can play any day from January 1, 2026 to today, or go on with one that you've begun."
      </dd>
      <dt>"Deep tide"</dt>
      <dd>
        "It's the day's harder pool, with two arms and room for two. Par needs a stepping stone: an unwanted word that you grow so as to snip it again."
      </dd>
      <dt>"Streak"</dt>
      <dd>
        "A day counts if you win either of its pools on that very date, by your own clock. Your streak is the run of such days up to today, or yesterday. A late win earns its pearls, but doesn't count."
      </dd>
    </dl>
    <p class="muted">
      "The list has nearly 14,000 words of three to eight letters, in American spelling, with few verb forms. Every move also has a button in the list of starfish."
    </p>
  </dialog.Dialog>
}
