// The field for one side of a cut, with what the pool makes of the letters in it.
import ../draft { Attempt, attempt, new_letters }
import ../growth { Cut, Side }
import ../session
import ../words { longest_word }

const most_listed = 30

const longest_plural = longest_word + 2

// A whole word that's too long has to be seen as that, and not as its first ten letters.
const most_typed = longest_plural + 1

pub fn field_id(side: Side) -> HtmlName { "field-{side.name}" }

table field_label(side: Side) -> Str {
  :stump => "Stump"
  :piece => "Loose piece"
}

pub view RegrowthField(cut: Cut, side: Side, typed: Str, is_blocking: Bool) {
  var is_peeking = false
  live options = session.lexicon.regrowths(cut, side)
  live wanted = @options.filter(word => session.game.wanted.has(word))
  live current = attempt(session.lexicon, cut, side, typed)
  live is_wrong = @current.verdict == :refused or (is_blocking and @current.verdict == :unfinished)

  // What's said of a plural can take a second line, which would push Grow both out of sight. Where
  // there isn't room for it all, the field matters most.
  task make_room {
    restart on @current.reading.plural

    if @current.reading.plural is none { return }
    Window.scroll_into_view("grow-both")
    Window.scroll_into_view("side-{side.name}")
    Window.scroll_into_view(field_id(side))
  }

  // The whole form is shown if it fits, and otherwise at least this side's words.
  fn toggle_peek() {
    @is_peeking = not @is_peeking
    if not @is_peeking { return }
    Window.scroll_into_view("cutter")
    Window.scroll_into_view("side-{side.name}")
  }

  fn pick(word: Str) {
    session.set_typed(side, new_letters(cut, side, word))
    @is_peeking = false
    Window.focus(field_id(side))
  }

  <div class="regrowth {side.name}" id="side-{side.name}">
    <div class="caption">
      <label for={field_id(side)}>{field_label(side)}</label>
      <span class="tally">
        {@options.size.with_noun("word fits", "words fit")}
        if not @wanted.is_empty() { ", " <mark>"{@wanted.size} wanted"</mark> }
      </span>
      <button
        type="button"
        class="link"
        aria-label="Peek at words for the {side.name}"
        aria-expanded={@is_peeking}
        on.click={toggle_peek()}
      >
        "Peek"
      </button>
    </div>
    <div class="spelling" class.ready={@current.verdict == :ready} class.wrong={@is_wrong}>
      if side == :stump { <b>{cut.stump.upper_ascii()}</b> }
      <input
        id={field_id(side)}
        value={typed}
        on.input={session.set_typed(side, value)}
        maxlength={most_typed}
        placeholder={if side == :stump { "… a new ending" } else { "a new beginning …" }}
        autocomplete="off"
        autocapitalize="none"
        spellcheck="false"
        aria-invalid={@is_wrong}
        aria-describedby="verdict-{side.name}"
      />
      if side == :piece { <b>{cut.piece.upper_ascii()}</b> }
    </div>
    <p id="verdict-{side.name}" class="verdict" class.danger={@is_wrong} aria-live="polite">
      {remark(@current, cut, side, is_blocking)}
    </p>
    if @is_peeking { <WordList options={@options} on.pick={pick(value)}/> }
  </div>
}

fn remark(current: Attempt, cut: Cut, side: Side, is_blocking: Bool) -> Text {
  if current.verdict is :blank | :unfinished and not is_blocking { return "" }
  of_word = outlook(current, cut, side)
  plural = current.reading.plural else return of_word
  "{plural.word.upper_ascii()} is taken as {plural.singular.upper_ascii()}. {of_word}"
}

// Whether the word is wanted, or why it can't grow.
fn outlook(current: Attempt, cut: Cut, side: Side) -> Text {
  word = current.reading.word
  shown = word.upper_ascii()
  match current.reading.fault {
    none if not session.game.wanted.has(word) => "{shown} will grow, but it isn't wanted."
    none if session.game.pool.words().has(word) => "{shown} is wanted, but twins count only once."
    none => "{shown} is wanted!"
    some(:part_changed) => "The {side.name} has to keep {cut.part(side).upper_ascii()}."
    some(:not_grown) => "The {side.name} has to grow too."
    some(:same_word) => "It can't grow back into {shown}."
    // Unfinished letters aren't too long, since they can be on the way to a plural of ten.
    some(:unlisted) if word.char_count() > longest_word and current.verdict != :unfinished =>
      "Words here have no more than eight letters."
    some(:unlisted) if looks_inflected(word) =>
      "{shown} isn't listed. Few plurals or verb forms are."
    some(:unlisted) => "{shown} isn't in the word list."
  }
}

fn looks_inflected(word: Str) -> Bool {
  ["es", "ed", "d", "ing"].any(ending => {
    word.strip_suffix(ending) is some(stem) and session.lexicon.words.has(stem)
  })
}

// Wanted words come first, and then the shortest.
view WordList(options: [Text], on.pick: Text) {
  live listed = options.sorted_by(word => (not session.game.wanted.has(word), word.size))

  <div class="peek">
    for word in @listed[..min(@listed.size, most_listed)] {
      <button
        type="button"
        class="arm"
        class.wanted={session.game.wanted.has(word)}
        on.click={on.pick(word)}
      >
        {word.upper_ascii()}
      </button>
    }
    if @listed.size > most_listed { <small>"and {@listed.size - most_listed} more"</small> }
  </div>
}
