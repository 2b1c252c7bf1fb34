// The field for one side of a cut, with what the pool makes of the letters in it.
import ../draft { Attempt, Objection, attempt, new_letters, objection }
import ../growth { Cut, Side }
import ../session
import ../words { longest_word }

const most_listed = 30

const longest_plural = longest_word + 2

// A whole word that's too long has to be seen as that, and not as its first ten letters.
const most_typed = longest_plural + 1

pub fn field_id(side: Side) -> HtmlName { "field-{side.name}" }

table field_label(side: Side) -> Str {
  :stump => "Stump"
  :piece => "Loose piece"
}

pub view RegrowthField(cut: Cut, side: Side, typed: Str, is_blocking: Bool) {
  var is_peeking = false
  live options = session.lexicon.regrowths(cut, side)
  live wanted = @options.filter(word => session.game.wanted.has(word))
  live current = attempt(session.lexicon, cut, side, typed)
  live is_wrong =
    @current.verdict is :refused(_) or (is_blocking and @current.verdict == :unfinished)

  // What's said of a plural can take a second line, which would push Grow both out of sight. Where
  // there isn't room for it all, the field matters most.
  task make_room {
    restart on @current.plural

    if @current.plural is none { return }
    Window.scroll_into_view("grow-both")
    Window.scroll_into_view("side-{side.name}")
    Window.scroll_into_view(field_id(side))
  }

  // The whole form is shown if it fits, and otherwise at least this side's words.
  fn toggle_peek() {
    @is_peeking = not @is_peeking
    if not @is_peeking { return }
    Window.scroll_into_view("cutter")
    Window.scroll_into_view("side-{side.name}")
  }

  fn pick(word: Str) {
    session.set_typed(side, new_letters(cut, side, word))
    @is_peeking = false
    Window.focus(field_id(side))
  }

  <div class="regrowth {side.name}" id="side-{side.name}">
    <div class="caption">
      <label for={field_id(side)}>{field_label(side)}</label>
      <span class="tally">
        {@options.size.with_noun("word fits", "words fit")}
        if not @wanted.is_empty() { ", " <mark>"{@wanted.size} wanted"</mark> }
      </span>
      <button
        type="button"
        class="link"
        aria-label="Peek at words for the {side.name}"
        aria-expanded={@is_peeking}
        on.click={toggle_peek()}
      >
        "Peek"
      </button>
    </div>
    <div class="spelling" class.ready={@current.verdict == :ready} class.wrong={@is_wrong}>
      if side == :stump { <b>{cut.stump.upper_ascii()}</b> }
      <input
        id={field_id(side)}
        value={typed}
        on.input={session.set_typed(side, value)}
        maxlength={most_typed}
        placeholder={if side == :stump { "… a new ending" } else { "a new beginning …" }}
        autocomplete="off"
        autocapitalize="none"
        spellcheck="false"
        aria-invalid={@is_wrong}
        aria-describedby="verdict-{side.name}"
      />
      if side == :piece { <b>{cut.piece.upper_ascii()}</b> }
    </div>
    <p id="verdict-{side.name}" class="verdict" class.danger={@is_wrong} aria-live="polite">
      {remark(@current, cut, side, typed, is_blocking)}
    </p>
    if @is_peeking { <WordList options={@options} on.pick={pick(value)}/> }
  </div>
}

fn remark(current: Attempt, cut: Cut, side: Side, typed: Str, is_blocking: Bool) -> Text {
  if current.verdict is :blank | :unfinished and not is_blocking { return "" }
  of_word = match objection(session.lexicon, cut, side, typed) {
    some(found) => reason(found, cut, side, is_unfinished: current.verdict == :unfinished)
    none => outlook(current.word)
  }

  plural = current.plural else return of_word
  "{plural.word.upper_ascii()} is taken as {plural.singular.upper_ascii()}. {of_word}"
}

// Unfinished letters aren't too long, since they can be on the way to a plural of ten.
fn reason(found: Objection, cut: Cut, side: Side, is_unfinished: Bool) -> Text {
  word = found.word.upper_ascii()
  match found.fault {
    :part_changed => "The {side.name} has to keep {cut.part(side).upper_ascii()}."
    :not_grown => "The {side.name} has to grow too."
    :same_word => "It can't grow back into {word}."
    :unlisted if word.char_count() > longest_word and not is_unfinished =>
      "Words here have no more than eight letters."
    :unlisted if looks_inflected(found.word) =>
      "{word} isn't listed. Few plurals or verb forms are."
    :unlisted => "{word} isn't in the word list."
  }
}

fn outlook(word: Str) -> Text {
  shown = word.upper_ascii()
  if not session.game.wanted.has(word) { return "{shown} will grow, but it isn't wanted." }
  if session.game.pool.words().has(word) { return "{shown} is wanted, but twins count only once." }
  "{shown} is wanted!"
}

fn looks_inflected(word: Str) -> Bool {
  ["es", "ed", "d", "ing"].any(ending => {
    word.strip_suffix(ending) is some(stem) and session.lexicon.words.has(stem)
  })
}

// Wanted words come first, and then the shortest.
view WordList(options: [Text], on.pick: Text) {
  live listed = options.sorted_by(word => (not session.game.wanted.has(word), word.size))

  <div class="peek">
    for word in @listed[..min(@listed.size, most_listed)] {
      <button
        type="button"
        class="arm"
        class.wanted={session.game.wanted.has(word)}
        on.click={on.pick(word)}
      >
        {word.upper_ascii()}
      </button>
    }
    if @listed.size > most_listed { <small>"and {@listed.size - most_listed} more"</small> }
  </div>
}
