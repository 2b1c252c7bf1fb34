# Reviews

## 2027-01-08, at d8d9395

Three bugs turned up. The first needs a damaged save, and the other two are wrong messages. None
turned up in the moves, the scores, the streak or the hints.

### Bugs

**1. One wrong letter in a save's section name loses every record, with no warning.**

- **Input:** on 2027-03-01, load the page with this in local storage as "logbook". It's a sound save
  with `best` changed to `bust`. Look at Pools, and then release Red.

      {"bust":{"first-snip":1,"daily-2027-02-27":3,"daily-2027-02-28":3}}

- **Right answer:** the page says "Some of your saved progress couldn't be read.", and the next save
  keeps the old text as "logbook.unread". README.md promises both for a damaged save, and the owner
  asked for the message "whenever something couldn't be read".
- **What it did:** there's no message. First snip has no record, and "Streak 2, longest 2" has become
  "Streak 0, longest 0". The move then saves `"best":{}`. There's no "logbook.unread", though the old
  text is kept as "logbook.replaced", which README.md doesn't mention. With `movez` for `moves`, a game
  in progress is back at its start, also with no message.

**2. A plural of seven letters is refused for having more than eight.**

- **Input:** in First snip, cut PLANET after PLAN, and type "applets" for the loose piece. "caplets"
  and "friskets" do the same.
- **Right answer:** it says that the word isn't in the list, as it does for "applet". APPLETS has seven
  letters, and a plural may be typed whole and have ten.
- **What it did:** it says "Words here have no more than eight letters."

**3. A whole word that's refused can be named with its stump twice.**

- **Input:** in First snip, cut CANDLE after CAND, type "candi" for the stump, and press Grow both.
- **Right answer:** "CANDI isn't in the word list." Letters that have the kept part and more are
  refused as the word that was typed, as "planked" is after PLAN.
- **What it did:** it says "CANDCANDI isn't in the word list."

### For the owner to decide

The first four are gaps that README.md names. Each was seen on the page.

- **Should a save that's cut short cost the whole streak?** With only its last brace missing, a save
  loses every record and counted day. The page does say so, and keeps a copy. That was settled before
  there was a streak, and a missed day can't be made up.
- **Should plurals in VES be taken?** Asked for mammals, it says "WOLVES isn't in the word list.", but
  takes WOLFS as WOLF.
- **Should a listed plural count when its singular is wanted?** In Anatomy lesson TRUNK is wanted, but
  TRUNKS "will grow, but it isn't wanted". The lists have two more like it: BLUES among the colors, and
  WADERS among the birds.
- **Should the subjects gain more words?** AVOCADO isn't wanted as a tree, though MANGO is. By the
  lists, nor are PAPAYA, GUAVA and CASHEW. GARLIC and GINGER aren't herbs, and PERSON isn't a mammal,
  though MAN and WOMAN are.
- **Should the page work in high contrast?** With forced colors on in Chromium, no pearls show in the
  calendar or in a win, and the Sound button can hardly be seen. The calendar's check marks do show.

### What was tried

All of it was on a build of that commit, in Chromium or by `stet eval`.

- **Words:** the ticket's cases, in whole or in part. Plurals in both fields, spaces, capitals, accents
  and emoji. 4,000 drawn entries, which all agreed with a separate model of the rules for plurals.
- **Hints:** the ordinary tides of 2026 and 2027 all get a way in par or under. So do the twelve pools
  with a fresh search before every move, and 400 deep tides with their first join made the other way
  round. Of some 750 positions reached by random moves, the search found a way from all but those where
  nothing can be cut. Two hints took under 3 seconds each on a processor slowed six times.
- **Saves:** some 20 damaged or odd ones, full or forbidden storage, and ten years of daily wins.
- **Tabs and dates:** a frozen tab, Back to a page that had missed a move, a win just after midnight, and
  then a move west into the day before. Start over and Undo of a win.
- **Controls:** double clicks, Escape in a drag and in a dialog, a drag off the canvas, touch, the
  keyboard, dark mode, and five small screens from 320 pixels wide.
- **Not tried:** another browser, a real phone or screen reader, sound, and a tab that has been open
  since an older version.
