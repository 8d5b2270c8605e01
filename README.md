# Breakfast on the Cliff

Breakfast on the Cliff is a balancing game for two, played on a web page. Two hungry climbers, Red and Blue, share a platform that hangs from a cliff, with the rock *wall* on one side and the *drop* on the other. Ten things lie around them: a kettle, two pans and seven kinds of food.

The climbers and the things all balance at one point, which has to stay inside a marked *safe patch*. On your turn you *shuffle* one square, and then eat or slide something within reach. Both of those move the balance point.

The platform hangs by four *straps*. One is let out after each turn, which takes a strip off one side of the patch. The strip that goes next is drawn in *amber*, and the part that will be left is *green*. A climber who has no safe turn is *stranded*, and loses. So you win by shifting the balance until the other climber can't safely reach anything.

## Starting it

You need the Stet toolchain, and node 22.15 or later. Stet's pages are experimental, and this one has been tried only in Chromium. Run this in the project's folder:

    stet run --watch

Then solve a puzzle:

1. Open http://127.0.0.1:8080. Press **Puzzles**, and then **One more bite**. The page says "One more bite: win in 1 turn".
2. You are Red. Press the arrow to Red's left, to shuffle there.
3. Press the pancakes, and then **Eat**. The page says "Solved!" and "Iron Ingrid can't safely reach anything."

## Playing it

Every turn goes like that one. Press an arrow on the board to shuffle, press something in reach, and then eat it or press an arrow to slide it. A close-up counts the room that's left on each side of the balance point, and a side view swings with every tilt. **Hint** suggests a turn, **Undo** takes one back, and **Rules** lists the keys.

**New game** lets you play a friend at the same screen, or one of three *rivals*, whom the page plays. A game can be full or quick. **Puzzles** has nine positions to win in a set number of turns.

After a loss, the page lists all that the loser could have tried, and acts out any of it. **Look back** steps through the finished game, marks the turns that threw something away, shows better ones and lets you play on from before them.

A tab keeps its game through a reload. The browser also keeps a *logbook*, with a tick for each rival that you've beaten and each puzzle that you've solved.

## The rules

SPEC.md is the owner's brief, and these rules fill it out.

### The platform

1. The platform has 7 by 5 squares. A climber weighs 6 before breakfast, and each thing weighs from 1 to 5. The weight of eaten food joins the eater's, so the load always weighs 40.
2. The balance point is measured in *notches*, 40 to a square, so it's always a whole number. A point on the patch's boundary is safe.
3. In a full game, the patch starts 24 notches to the left and right, and 18 toward the wall and the drop. After each turn a strap brings one edge in by 3, in that order, and an edge stops at the middle.

### A turn

4. A turn is a shuffle and then an action, with no passing. The action is to eat or slide something in *reach*, which is the eight squares around the climber. A shuffle or a slide goes one square along a row or a column, to a free square. Only food can be eaten, and not the kettle, the skillet or the saucepan.
5. A turn is *safe* if the balance point is on the green or the amber after the shuffle, and on the green after the action. So a safe action doesn't excuse an unsafe shuffle, and a strap never leaves the point outside the patch. An unsafe try is acted out and taken back.
6. A climber loses only when they have no safe turn.

### Starting a game

7. A new game is *dealt* dead level with nothing eaten, and either climber would have at least 12 safe turns.
8. A *quick game* begins with twelve straps out, so its patch starts 15 notches to the left and right and 9 toward the wall and the drop, and the left strap goes next. No quick game is dealt that its very first turn could win. Every other rule is the same, so rule 7's dozen turns are safe on that smaller patch, and a win earns the same tick. Its turns are numbered from 1, and Undo and Look back stop at its own first position.
9. Play again gives the first turn to whoever began, and deals a quick game after a quick one and a full game after a full one. New game opens with **Quick breakfast** on just when the game on the page is quick. A puzzle is never quick. A tab's first game is a full one, and so is Play Ingrid, which follows the last puzzle.
10. Starting a game or a puzzle doesn't ask first. It replaces the game on the page, and Undo can't bring that back.

### Rivals, hints and ticks

11. The climber to move has *a win in N* if they can strand the other within N of their own turns, whatever the other does. N is the least such number, and at most 3. Otherwise they have *no win in sight*.
12. A rival plays Blue. Dozy Doug sees one turn ahead, Steady Mabel three and Iron Ingrid five, counting both climbers' turns. Ingrid plays the puzzles. A hint sees as far as she does, and names the win that it begins.
13. The logbook ticks a rival who has been stranded, and a puzzle that was won within its turns. A puzzle whose turns have run out isn't solved, but its game goes on. Hints, Undo and Play on from here don't forfeit a tick.

### Undoing and looking back

14. Undo takes back a shuffle that's waiting for its action, or else a person's last turn and any reply from the rival.
15. A game or a puzzle offers Look back once a climber is stranded. It lists the turns, and shows the position before any of them, or the final one. Meanwhile nobody moves, there's no Undo or Hint, and the game, its save and the logbook stay as they are. Done, Escape, a reload or another game ends it.
16. Each turn gets a *verdict*, which says what win its mover had in sight, and may mark the turn. It's a *missed win* if its mover had a win in N and it doesn't begin one, even if it wins more slowly. It's a *slip* if it leaves the other climber a win in sight, and some safe turn wouldn't have. It can be both. A marked turn comes with a better one, which is always the same. That begins the win in N if there was one, and otherwise leaves the other climber no win in sight.
17. Look back opens at the loser's last slip. If there's none, it says so, and opens where the winner first had a win in sight. Until it knows where that is, it shows the final position, and it never leaves a position that a person has chosen.
18. Play on from here is offered before each turn that a person took. It drops that turn and all later ones, and the same game goes on. Undo still reaches the earlier turns.

### The page

19. A tab has one game, and all that the page shows belongs to it. If the browser's Back returns to an earlier visit and the game has changed since, the page shows the newer game, with no look back, shuffle, hint or warning from before. If it hasn't changed, everything is as it was left.
20. As a game goes on or ends, no other button takes any part of Undo's place, at any window size. So a press that comes after a rival's reply undoes the turn or does nothing.
21. The top of the board stays in one place for as long as a game or a puzzle goes on, at any width from 320 pixels up.
22. Replies, hints and verdicts come from a *search* through the turns ahead, which is downloaded when it's first needed. If that fails, or hasn't arrived in five seconds, the page does the same search itself, and may pause while it does. Later replies, hints and verdicts don't wait for the download, though they use it if it arrives after all.

## Known limits

- **A quick deal may hold a win in 2.** Rule 8 rules out only a win on the very first turn, so the first climber may still have a win in 2 or more. In one trial, 2 of 400 quick deals had a win in 2.
- **There are two ways to lose a tick without being told.** A saved logbook that can't be read starts again empty, and the next win replaces it, though the browser keeps the old text as `logbook.unread`. And if two tabs save a win within a few milliseconds of each other, one of those wins may be lost.

## What's proved

The proofs are about the answers that the rules work out. Turns, the patch, looking ahead and verdicts are proved against site/src/rules/rulebook.stet, which states those rules a second time.

### The brief's three promises

- **The balance is exact.** The balance point is where the turning forces of both climbers and all ten things cancel exactly. A shuffle moves it by the climber's weight, and a slide by the thing's. Which thing has which weight is only tested.
- **The boundary is legal.** A turn is accepted exactly when it can be made and both of its halves are safe, counting the boundary as safe.
- **Nobody loses while they have a way out.** A climber loses exactly when it's their turn and no shuffle and action is safe.

Two limits hold for these, and for all the proofs below:

- **The page around the rules is only tested.** That means that each button, switch and key asks for the right thing, that the answer is drawn and worded correctly, and that it's saved.
- **It's only tested that the work comes to an end,** as when dealing a game or waiting for a rival's reply.

### Positions and turns

- The patch has the sizes in rule 3, and the straps go in that order. It never widens, and no game has more than 30 turns.
- In every position, the point is in the patch, no square is shared and no cookware has been eaten.
- A turn moves one climber and one thing, lets out one strap and passes the turn.
- For each way to shuffle, the list after a loss has the shuffle if it's unsafe, every action that could follow if it's safe, or the true reason why there's nothing to try. Each try has the edge that it's furthest past, and the exact notches.

### Deals and saved games

- A deal keeps rule 7, and Play again gives the first turn to whoever began.
- A quick deal has twelve straps out, and a full one has none. After any first turn of a quick deal, the other climber has a safe turn.
- A game that's dealt quick or full stays so through every turn, Undo, Play on from here and Play again. No puzzle is quick.
- A game's recorded turns are legal and lead to its position, and a puzzle's begin from that puzzle. Any other save that's edited by hand may begin from any safe position. It counts as quick if it begins with twelve straps out, even if one turn wins it.

### Rivals, hints and ticks

- No click or key shuffles for the rival or takes its turn. It's only tested that none changes how the rival is drawn in the middle of its turn.
- A rival or a hint finds a safe turn whenever there is one, and sees at least as far as rule 12 says. Within that many turns, it wins as soon as any turn could, and loses no sooner than it has to. Which turn it picks when no win or loss is in sight is only tested.
- A hint names a win exactly when the mover has one in sight. It's the quickest win, and the hinted turn begins it.
- A puzzle counts as solved exactly when Ingrid is stranded within its turns. Telling its other stages apart, such as won late and lost, is only tested.
- Recording a game in the logbook adds its tick exactly when it's a win under rule 13, and changes no other tick. Only finishing a turn records one. It's only tested that the page records each win, and that the saved logbook keeps its earlier ticks.

### Undoing and looking back

- Undoing a turn gives back exactly the game as it was before a person's last turn. Taking back a shuffle is only tested.
- Every verdict and mark is true by rules 11 and 16, none that's due is missing, and each is kept with its own turn. The turn that strands the loser is never marked. It's only tested that the page goes on until every turn is judged.
- Every marked turn has a better one, and no other turn does. It's safe, isn't the turn that was played, does what rule 16 promises and leaves the other climber no win in sight. No claim says that it's always the same, but nothing random goes into choosing it.
- The turn at which to open a look back is the one that rule 17 gives. Once every turn is judged there is one, unless the game had no turns. It's only tested that the page goes there, and keeps to a chosen position.
- Playing on is allowed exactly before a person's turns, and gives exactly the game as it was then, with its earlier turns and the same rival or puzzle.
- Judging a game's turns never touches the browser's storage. The rest of rule 15 is only tested: that nobody moves, and that the look back's buttons and keys leave the game and its save alone.

## What's checked as it runs

A saved game is checked as it loads, against the rules above for positions and recorded turns. One that breaks them gives way to a new game. A saved logbook is taken on trust, if it can be read. If the browser refuses to save, the page says so and the game goes on.

## What's only tested

These are tested and not proved, as is each part that's named that way above.

- **The search picks its best turn.** It's compared with a search that prunes nothing, up to three turns deep in whole games, and up to five once eight straps are out. On the page, each rival answers a position in which each would choose differently.
- **The puzzles are sound.** Trying every line shows that each takes just the turns that it says and has one way to begin, and that the hints solve it.
- **The page keeps to one game.** After each event, every page test checks that the game on the page is the one that's saved, that it stays the same while looking back, and that no shuffle, held thing, hint, warning or preview is left over from an earlier position.
- **The browser's Back keeps rule 19.** Page tests replace the save at twelve kinds of moment and compare the page with a fresh visit, and test/back.mjs presses Chromium's own Back.
- **Undo and the board stay put, as rules 20 and 21 say.** They're measured at 18 widths from 320 to 1920 pixels, by mouse and by touch. A much wider font could still need another line, and move the board.
- **The download keeps rule 22.** test/download.mjs asks for a reply, a hint and a verdict while the real download arrives, fails or hangs, and checks that one which arrives late is used.
- **The page shows the right things.** Tests read back the board, the close-up, the tilt, the rivals' looks and the prompt's words. On random games, the board's buttons are compared with the safe turns, and the list after a loss with a plain model of the rules. The side view exaggerates the tilt and uses floating point, but no rule reads it.
- **The page fits.** Tests cover phones down to 320 pixels wide, what's in sight together at 375 by 667, that a try is acted out in sight, and that a speech bubble keeps clear of the end-on picture.
- **The keys and saving work,** even when a key is held down, storage is full or a save can't be read.

No test checks how the sounds sound.

## The code

    stet prove          # proves its claims
    stet test           # runs its tests, some of them in Chromium
    stet test --scripts # also runs those in test/, which drive the built site
    stet release        # writes the site to site/dist

| In site/src | What it has |
|-|-|
| rules/ | The game, the search, hints, verdicts, the puzzles and what counts as a win, with no vars or views |
| current.stet | The game as it stands, and its save |
| shown.stet | What's drawn, which is an earlier moment of that game while looking back |
| play.stet | The ways to change the game: taking a turn, going back and starting another |
| choosing, hint, reply | The turn that's being put together, the hint that was asked for, and the rival's reply |
| look_back.stet | The finished game that's being looked back over, and the position that's chosen |
| thinking.stet | Where the search runs: in a worker, or in the page if that can't be downloaded |
| app.stet, views/, art/ | The page, its panels and dialogs, and the drawings that they share |
| keys, logbook, seeds, sounds, sway, words | The keyboard, past wins, random numbers, noises, the side view's spring, and English |

A file's tests are beside it. The positions and games that they share are in rules/fixtures.tests, and the ways to open, play and read the page are in page_fixtures.tests. The rulebook, every spec function and the tests' plain models look like copies of the code on purpose. Keep them apart from it, so that one slip can't change both.

The page uses Stet's look, icons, dialogs and shortcuts. It leaves out extra/data_table, since the list after a loss is four short groups of buttons and the list of turns is one, in a fixed order, with nothing to sort or filter. It leaves out widgets/list_keys, since the keys that step through turns work anywhere on the page, as shortcuts. It leaves out extra/undo, since a game already keeps its turns, which have to outlast a reload.
