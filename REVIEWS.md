# Reviews

## 2027-01-08, at 7390470

**No bug found.** The built site was tried in Chromium, by mouse, touch and keys, against a model of the rules that was written separately.

- Ten games between friends, quick and full, with reloads. The notch counts and the notches in the list after a loss matched the model, and so did every verdict and mark from ten straps out. Judging a game took under a second.
- Nine games against the three rivals, by the hints, with Undo and reloads during the reply. From ten straps out, no rival or hint missed a win that it should see. No reply took much over two seconds. A second tab kept its own game and showed the ticks.
- 400 quick deals. Each was level, gave either climber a dozen turns, and had no win on the first turn.
- Storage that's full or blocked, a worker that won't load, and saves that are cut short or empty. The page did as README.md says.
- Double clicks and taps on the last turn, the dialogs, Look back, Done, Play on from here and Play again. None lost a game.
- The speech bubble in five look backs, at seven window sizes from 320 by 568 to 1280 by 800. It never met the "end on" picture.

### For the owner to decide

1. **A late Undo can throw the game away.** At 1280 by 800, take a losing turn against a rival, and reach for Undo. When the winning reply lands, about two seconds later, Play again appears where the lower half of Undo was. A click there replaced a game of 16 turns with a new deal, so there was nothing to undo or look back over. Rule 11 allows that, but the player never meant to start a game.
2. **A few quick deals are won in 2.** Rule 19 rules out only a win on the first turn. In 2 of the 400 deals, Red could force a win before Blue's second turn. One is `....k.. u...bp. eR...B. s.lc.d. ......m`, in rows from the wall with the ticket's letters: shuffle right, and slide the cheese right.
3. **Ticks can be lost without a word,** in the two ways that README.md names. Neither is likely in play. With one unknown name in the saved logbook, the next win replaced all of its ticks, though the browser keeps the old text as `logbook.unread`. When a script won in two tabs at the same instant, one tick was lost in two tries of three.

## 2027-01-08, at 41f2dcf

**Two bugs found, both with the browser's Back button.** The released site was tried in Chromium, against a new model of the rules, where the review above didn't look.

### Bugs

Both need the page to be opened twice in one tab. Below, *reopen* means going to another page in that tab and then entering the game's address, as a bookmark would. Chromium brought the first visit back from its back/forward cache each time.

1. **Back mixes an old look back with the newer game, and can crash the page or lose that game.**
   - **Input:** Solve One more bite (shuffle left, eat the pancakes), and press Look back. Reopen the page, and start Daily bread. Shuffle left and slide the loaf toward the drop, take one more turn, and wait for Ingrid's reply. Press the browser's Back twice.
   - **Right answer:** Daily bread after four turns, with no look back. By rule 12 another game ends a look back, and by README.md the game on the page is the one that's saved.
   - **What it did:** The board and "Turn 1 of 1" are from One more bite, with shuffle arrows on offer. The list has Daily bread's four turns, and calls the first "a win in 1", though it's a win in 3.
     - Pressing turn 3 panics. The page says "Something went wrong", and the pieces, the side view, the close-up and Done all vanish. A reload recovers.
     - Pressing Play on from here instead saves One more bite over the unfinished Daily bread. Neither a reload nor Forward brings it back.
2. **Back puts an old shuffle or hint on the newer game.**
   - **Input:** Start One more bite, and shuffle left. Reopen the page, start Daily bread, and press Back twice.
   - **Right answer:** Daily bread's opening, with 24 left, 6 right, 16 wall and 5 drop to spare. README.md says that no shuffle, held thing or hint is left over from an earlier position.
   - **What it did:** Under "Daily bread: win in 3 turns" it draws One more bite's pieces, counts 18, 12, 3 and 18, and says "Nothing can be done safely from here". Undo clears it. The same happened within one game between friends that went on during the second visit.
   - With Hint in place of the shuffle, Daily bread says "Hint: shuffle left. Eat the pancakes, for a win in 1." The pancakes are out of reach, and the quickest win is in 3.

### What held

- All nine puzzles, by touch on a phone, each first played wrongly and then solved. Each has the stated length and one way to begin. Only a win in time earned a tick.
- Six full games of 3 to 27 turns, some until the patch was a line. Every count, verdict, mark, better turn and arrow matched the model, from the first turn on, and so did where Look back opened.
- Keys behind each dialog, play by Tab and Enter alone, and a held Enter. Dozens of hints and look backs that were canceled at once left nothing behind.
- Thirteen window sizes from 320 by 200 to 2560 by 1440, with phones on their sides. Every button could be reached, and nothing spilled sideways.
- A game, a logbook and Mute that were saved by the first finished version (a06651e) all loaded. The site ran from a folder.
- Leaving or freezing the page during a rival's reply, and Back when the game hadn't changed meanwhile. Ticks from another tab were kept.
- In the model alone, none of 74,000 full deals gave Red a win in 1 or 2.

### For the owner to decide

1. **A stalled download stalls the rival.** If the request for the search's worker hangs and doesn't fail, as it may on a poor connection, the rival waits for it. With Blue going first, Doug was still "Looking for a way to leave you stranded…" after 40 seconds, with no word of why. README.md says that no test covers a worker that can't be loaded.
