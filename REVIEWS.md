# Reviews

## 2027-01-08, at f4a2872

One bug was found, and it takes a link that was made to do harm. None was found in ordinary play,
or in the pounds.

**Tried,** on the built site in Chromium:
- About 2,300 random steps, Undos, switches of unit and reloads on random pots, by mouse at 1280 px
  and by touch at 390 by 660. Shirts, belts, stamina, the ground, previews and who is highlighted
  all matched a separate version of the rules, in both units, and each completed tier was cheered.
- Hints from off the route on pots 4 to 10, followed to the end, and on about 140 random drafts.
- Keys while a dialog is open, and a double press on Hang it, Edit and Delete.
- Two tabs that play, edit, delete, receive and switch units, Back, and a killed browser.
- Links with bad escapes, huge numbers, markup and odd titles, and 50 pots whose pars are 500.

### Bug: a link with a padded title stops other pots from being saved

**Input.** Open `#pot=1.TITLE.noon.2.1.rym0.r9r6r6r3`, where TITLE is the base64url, with no `=`, of
"Hi" and then many vertical tabs (U+000B). The link is about 1.2 MB long.

1. With 900,000 of them: first hang a copy of First Steps as "Mine". Open the link, go back to Mine,
   and play Chotu ↗ → → ↘. It has par 4. Reload.
2. With 873,680, in a fresh browser: open the link, win Wrong Way Round in 8, and reload.

**Right answer.** The link is refused, or it adds a pot called "Hi" and play is saved as usual.
README.md limits a title to 30 characters, and says that receiving a pot never changes another
pot's game, best or stars.

**What it did.** It took the link, and showed a pot called "Hi".

1. The page said "Your changes couldn't be saved on this device", but not why. After the reload,
   Mine was a draft at move 0 again, with no par, best or stars.
2. There was no message when the link opened, and the browser's storage was all but full. The same
   warning came during the game. After the reload, Wrong Way Round was at move 4, with no stars.

Share passes the padding on: with 800,000, the link for "Hi" was over a million characters long.

### For the owner to decide

README.md names each of these gaps, so they aren't counted as bugs.

1. **Should the coach say "Change the pot" about a draft that can be finished?** Hang Arjun, Raju,
   Kavya, Sachin, Bhima, Nisha, Meera, Chotu, Yusuf and Lata, with four tiers on places 4 to 7. Hint
   says "The coach can't see a way to finish. Change the pot, with Edit in the list of pots." Two
   other orders of that team, which is The Grand Handi's, were wrongly given up on too. A player may
   throw away a good pot. This link finishes the first in 65 moves:

       #pot=1.eA.noon.4.3.arksbnmcyl.r9a6s9k6a6c7y4l4n9m4y4c7l4n6s6k9c4r1a6r6c4n4c4n7y9l4y3s6n6s6m7n1l4n7c6y4s4c9r9r9r6r4r1r1n4r4r4s6s3s6s6c3c3k4a4k4k1n1n1c6m6c3c6m6m3

2. **Should the player be told when the newest save is slow to come back?** Win First Steps, and
   kill the browser five seconds later. With IndexedDB held up for eight seconds by a script, the
   page opened at move 1 with no message. One move then lost the three stars for good.
3. **Should one damaged pot cost all of them?** With one character of one saved route changed by
   hand, both of two pots were gone from the list. The player is told, but has no way to get the
   sound one back.
4. **May the ground be a pound off the shirt of someone who carries nothing?** At the start of
   Featherweights, Nisha's shirt says 84 and the ground under her 83 lb. That keeps the ground's sum
   exact, as SPEC.md asks, but it looks like a mistake.

## 2027-01-08, again, at 02c82bd

One more bug was found, which loses data with ordinary links. The code is the same as in the review
above, so its bug and its questions are still open.

**Tried,** on the built site in Chromium, where that review didn't look:
- Tabs that act at the same moment: several links at once, a win while a link loads, and three tabs
  that open together after a killed browser. A frozen tab, and Back from another site.
- Blocked storage, a private window, and plain http on a host that isn't local.
- A coach whose script fails to load and then loads, and a dozen hints dropped in mid-search.
- 1,500 random changes to the maker's fields, and a game of 3,002 moves through a reload.
- Titles with NUL, byte order marks, line separators and lone surrogates, through a reload.
- What a tap on each arrow, shirt and belt would hit, with each climber picked, at every step of the
  ten routes, at 390 by 660. Double taps on the last step, Next pot, Play again and Restart.
- Caps Lock, and the keys of play with Ctrl, Alt, Meta or Shift. Six other sizes of window.

### Bug: links that load at the same moment lose pots, and can lose a win, with no message

**Input.** Each starts in a fresh browser, with these two links:

    #pot=1.UDA.noon.2.1.rym0.r9r6r6r3    (a pot called P0)
    #pot=1.UDE.noon.2.1.rgm0.r9r6r6r3    (a pot called P1)

1. On another site's page, Ctrl-click one and then the other, 0.7 seconds apart. The connection is
   slow: the server takes two seconds to send the page's script, which may be cached.
2. With no delay, open both in new tabs at once, as "Open all" does for a folder of bookmarks. This
   was done by two calls of the DevTools protocol's `Target.createTarget`, with no wait between.
3. Play Chotu ↗ → → on First Steps. Open P0's link in a background tab, and play Chotu ↘ in the
   first tab just as that one starts up, which was 135 ms later here. Reload.

**Right answer.** In 1 and 2, "Your pots" has both P0 and P1. README.md says that a new pot goes last
and is refused only at 50, and that receiving one leaves each of the others as it was. In 3, First
Steps keeps its win: receiving a pot "never changes another pot's game, best or stars".

**What it did.**

- In 1 and 2, only one pot was in the list, in 10 tries of 10 each. In the runs that were looked
  into, both tabs showed that pot, neither had a message or its link left in the address, and
  restarting the browser didn't bring the other back. Five links at once left one to three pots.
  Three Ctrl-clicks with no delay in the server kept all three, in 10 tries of 10.
- In 3, the result card came up. After the reload, First Steps was at move 3 with no best or stars,
  and there was no message. This takes bad luck: it happened once in 11 wins, timed 15 ms apart.

### For the owner to decide

5. **Should the game be playable on a large phone that's held sideways?** At 932 by 340, on Four
   Tiers, the belts' text is 4 px high, and the picked climber's line isn't shown. The team's table
   scrolls in a slot of 27 px, about one row, and the page itself doesn't scroll. So loads and
   stamina can hardly be read anywhere. At 899 by 340, the line and the whole table are there.
   README.md promises only 390 by 660, so this isn't counted as a bug.
