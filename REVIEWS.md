# Reviews

## 2027-01-08, at 7390470

**No bug found.** The built site was tried in Chromium, by mouse, touch and keys, against a model of the rules that was written separately.

- Ten games between friends, quick and full, with reloads. The notch counts and the notches in the list after a loss matched the model, and so did every verdict and mark from ten straps out. Judging a game took under a second.
- Nine games against the three rivals, by the hints, with Undo and reloads during the reply. From ten straps out, no rival or hint missed a win that it should see. No reply took much over two seconds. A second tab kept its own game and showed the ticks.
- 400 quick deals. Each was level, gave either climber a dozen turns, and had no win on the first turn.
- Storage that's full or blocked, a worker that won't load, and saves that are cut short or empty. The page did as README.md says.
- Double clicks and taps on the last turn, the dialogs, Look back, Done, Play on from here and Play again. None lost a game.
- The speech bubble in five look backs, at seven window sizes from 320 by 568 to 1280 by 800. It never met the "end on" picture.

### For the owner to decide

1. **A late Undo can throw the game away.** At 1280 by 800, take a losing turn against a rival, and reach for Undo. When the winning reply lands, about two seconds later, Play again appears where the lower half of Undo was. A click there replaced a game of 16 turns with a new deal, so there was nothing to undo or look back over. Rule 11 allows that, but the player never meant to start a game.
2. **A few quick deals are won in 2.** Rule 19 rules out only a win on the first turn. In 2 of the 400 deals, Red could force a win before Blue's second turn. One is `....k.. u...bp. eR...B. s.lc.d. ......m`, in rows from the wall with the ticket's letters: shuffle right, and slide the cheese right.
3. **Ticks can be lost without a word,** in the two ways that README.md names. Neither is likely in play. With one unknown name in the saved logbook, the next win replaced all of its ticks, though the browser keeps the old text as `logbook.unread`. When a script won in two tabs at the same instant, one tick was lost in two tries of three.
