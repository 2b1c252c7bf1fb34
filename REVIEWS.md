# Reviews

## 2027-01-08, at d8d9395

Three bugs turned up. The first needs a damaged save, and the other two are wrong messages. None
turned up in the moves, the scores, the streak or the hints.

### Bugs

**1. One wrong letter in a save's section name loses every record, with no warning.**

- **Input:** on 2027-03-01, load the page with this in local storage as "logbook". It's a sound save
  with `best` changed to `bust`. Look at Pools, and then release Red.

      {"bust":{"first-snip":1,"daily-2027-02-27":3,"daily-2027-02-28":3}}

- **Right answer:** the page says "Some of your saved progress couldn't be read.", and the next save
  keeps the old text as "logbook.unread". README.md promises both for a damaged save, and the owner
  asked for the message "whenever something couldn't be read".
- **What it did:** there's no message. First snip has no record, and "Streak 2, longest 2" has become
  "Streak 0, longest 0". The move then saves `"best":{}`. There's no "logbook.unread", though the old
  text is kept as "logbook.replaced", which README.md doesn't mention. With `movez` for `moves`, a game
  in progress is back at its start, also with no message.

**2. A plural of seven letters is refused for having more than eight.**

- **Input:** in First snip, cut PLANET after PLAN, and type "applets" for the loose piece. "caplets"
  and "friskets" do the same.
- **Right answer:** it says that the word isn't in the list, as it does for "applet". APPLETS has seven
  letters, and a plural may be typed whole and have ten.
- **What it did:** it says "Words here have no more than eight letters."

**3. A whole word that's refused can be named with its stump twice.**

- **Input:** in First snip, cut CANDLE after CAND, type "candi" for the stump, and press Grow both.
- **Right answer:** "CANDI isn't in the word list." Letters that have the kept part and more are
  refused as the word that was typed, as "planked" is after PLAN.
- **What it did:** it says "CANDCANDI isn't in the word list."

### For the owner to decide

The first four are gaps that README.md names. Each was seen on the page.

- **Should a save that's cut short cost the whole streak?** With only its last brace missing, a save
  loses every record and counted day. The page does say so, and keeps a copy. That was settled before
  there was a streak, and a missed day can't be made up.
- **Should plurals in VES be taken?** Asked for mammals, it says "WOLVES isn't in the word list.", but
  takes WOLFS as WOLF.
- **Should a listed plural count when its singular is wanted?** In Anatomy lesson TRUNK is wanted, but
  TRUNKS "will grow, but it isn't wanted". The lists have two more like it: BLUES among the colors, and
  WADERS among the birds.
- **Should the subjects gain more words?** AVOCADO isn't wanted as a tree, though MANGO is. By the
  lists, nor are PAPAYA, GUAVA and CASHEW. GARLIC and GINGER aren't herbs, and PERSON isn't a mammal,
  though MAN and WOMAN are.
- **Should the page work in high contrast?** With forced colors on in Chromium, no pearls show in the
  calendar or in a win, and the Sound button can hardly be seen. The calendar's check marks do show.

### What was tried

All of it was on a build of that commit, in Chromium or by `stet eval`.

- **Words:** the ticket's cases, in whole or in part. Plurals in both fields, spaces, capitals, accents
  and emoji. 4,000 drawn entries, which all agreed with a separate model of the rules for plurals.
- **Hints:** the ordinary tides of 2026 and 2027 all get a way in par or under. So do the twelve pools
  with a fresh search before every move, and 400 deep tides with their first join made the other way
  round. Of some 750 positions reached by random moves, the search found a way from all but those where
  nothing can be cut. Two hints took under 3 seconds each on a processor slowed six times.
- **Saves:** some 20 damaged or odd ones, full or forbidden storage, and ten years of daily wins.
- **Tabs and dates:** a frozen tab, Back to a page that had missed a move, a win just after midnight, and
  then a move west into the day before. Start over and Undo of a win.
- **Controls:** double clicks, Escape in a drag and in a dialog, a drag off the canvas, touch, the
  keyboard, dark mode, and five small screens from 320 pixels wide.
- **Not tried:** another browser, a real phone or screen reader, sound, and a tab that has been open
  since an older version.

## 2027-01-08, a second look, at 16e8570

This went where the review above didn't. The code hasn't changed since, so that review's bugs stand.
Three more turned up, all in the layout or the canvas. None loses progress or gives a wrong score.

### Bugs

**1. On a page that's zoomed far in, Hint opens a snip whose fields can't be seen.**

- **Input:** make the page 480 by 240, which is a window of 1920 by 960 at 400% zoom. In First snip or
  Today's tide, press Hint. It's the same at 427 by 240 and at 320 by 256, but not at 512 by 260.
- **Right answer:** both fields and Grow both can be seen, if only by scrolling. The hint asks the
  player to type in them. With no hint showing, the stump's field can be seen at all three sizes.
- **What it did:** the subject, the hint and its three buttons fill the whole column. Neither field nor
  Grow both comes into sight, however the panel is scrolled, so the player has to type blind. Escape
  drops the snip, but the hint stays.

**2. A starfish that's dropped on the end of a long arm doesn't join.**

- **Input:** in Tight squeeze, snip PARROT after PAR, into PARSNIP and CARROT. Drag Purple by its
  middle, and let go on the last P of PARSNIP, which is the part of Red that's nearest to it.
- **Right answer:** they join, as they do on the I. README.md and How to play both say to "drag one
  starfish onto another", and Purple is covering the end of Red's arm.
- **What it did:** there's no label and no join, and Purple drifts back. In Two broods, the last two
  letters of CARDINAL do the same.

**3. If the browser restarts its graphics, the sand and the rocks don't come back.**

- **Input:** with a pool open, end Chromium's GPU process, as the DevTools command
  `Browser.crashGpuProcess` does. A graphics driver's reset should have the same effect. Then make a snip.
- **Right answer:** the whole picture comes back, as the starfish and the weed do.
- **What it did:** the sand, the rocks and the dark channel out to sea stay blank, even after the snip.
  Resizing the window brings them back. The game can still be played.

### For the owner to decide

The first two are gaps that README.md names. Each was seen on the page.

- **Should a tab from before the calendar be able to change the records?** A build of 12ed05b was left
  open beside this one. Just opening another pool in it erased every late win, and the new tab said
  nothing. The old text was kept as "logbook.replaced". Winning March 1's tide in it on March 2 made
  March 1 count, so a missed day was made up.
- **Should one stray character in a record cost every pool?** With `"anatomy":3x` in an otherwise sound
  save, every record, game and counted day is lost. The page does say so, and keeps a copy. README.md
  lets text that isn't JSON start afresh, but also says that damage to one pool's record never costs
  another's. It goes with the question above about a save that's cut short.
- **Should the fields warn when both grow the same word?** In Change in the air, cut FOREST after FORE,
  and type "cast" and "foreca". Both say "FORECAST is wanted!", and neither says that twins count only
  once. After the snip and a join, one is a twin and the pool is at 1 of 5.

### What was tried

All of it was on a build of that commit, in Chromium or by `stet eval`. Only what's above went wrong.

- **Hints:** they reach par from the start of every ordinary tide of 2028 to 2030. So they do after 484
  first snips of the player's own that give two wanted words, and in 370 deep tides begun at the other arm.
- **Dates:** twelve settings of the time zone, some of them unknown to the browser, and nine locales,
  including ones with their own calendars or digits.
- **Sound:** the notes that a cut, a snip and a win send to the browser, muting across a reload, and a
  browser with no audio. Nobody has listened to it.
- **Saves:** 20 more, with huge or odd numbers, broken Unicode, a byte order mark and deep nesting. In a
  game of 1,500 snips, Undo, Start over and Hint each took under a third of a second.
- **Tabs:** some 2,800 random clicks, drags, keys, hints, resizes and reloads across two tabs. They always
  agreed, no record got worse, and nothing panicked. A half-typed snip outlasts another tab's loading or
  muting, and so does the offer to undo Start over.
- **Controls:** editing in the middle of a field, Grow both and Peek while an input method is composing,
  and where the focus goes after a move or a dialog. Some 20 sizes of window, most of them very short.
- **Memory:** it stayed level over a minute of idling, and grew by under 1 MB in 80 changes of pool.
- **Not tried:** another browser, and a real phone or screen reader.
