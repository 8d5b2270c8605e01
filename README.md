# Breakfast on the Cliff

A balancing game for two hungry climbers on a hanging platform, drawn in HTML and SVG. Shift the balance until the other climber can't safely reach anything. Play one of three rivals, a friend at the same screen, or nine puzzles.

Press an arrow on the board to shuffle. Then press something in reach, and eat it or slide it. A close-up counts the room that's left, and a side view swings with every tilt. After a loss, the page lists all that the loser could have tried, and acts out any of it. **Rules** lists the keys. A tab keeps its game through a reload, and the browser remembers whom you've beaten and what you've solved.

It's written in Stet, whose pages are experimental. It has been tried only in Chromium.

    stet run --watch    # serves it at http://127.0.0.1:8080
    stet prove          # proves its claims
    stet test           # runs its tests, some of them in Chromium
    stet release        # writes the site to site/dist

## The rules

The brief leaves three things open, and these are the answers that were chosen:

- **Is the balance checked halfway through a turn?** Yes. A safe action doesn't excuse an unsafe shuffle.
- **What if a strap would leave the point outside?** It can't. The strip that goes next is marked in amber, and a turn has to end on the green that will be left.
- **Where does eaten food go?** Its weight joins the eater's, so the load always weighs 40.

The rest:

1. The platform has 7 by 5 squares. A climber weighs 6 before breakfast, and each thing from 1 to 5.
2. A turn is a shuffle and then an action, with no passing. A shuffle or a slide goes one square along a row or a column, to a free square. Reach is the eight squares around a climber.
3. The balance point is measured in *notches*, 40 to a square, so it's always a whole number. A point on the patch's boundary is safe.
4. The patch starts 24 notches to the left and right, and 18 toward the wall and the drop. After each turn one edge comes in by 3, in that order, and stops at the middle.
5. A climber loses only when they have no safe turn. An unsafe try is acted out and taken back. A puzzle whose turns have run out isn't solved, but its game goes on.

## What's proved

- The balance point is where the turning forces of both climbers and all ten things cancel exactly.
- A shuffle moves that point by the climber's weight, and a slide by the thing's.
- In every position of a game, the point is in the patch, and no square is shared.
- A turn is accepted exactly when it can be made and both of its halves are safe, counting the boundary as safe. It moves one climber and one thing, lets out one strap and passes the turn.
- A climber is declared the loser exactly when it's their turn and no shuffle and action is safe.
- Letting out straps never widens the patch, and no game has more than 30 turns.
- A new game starts dead level.
- The search gives only safe turns, and gives one whenever there is one.

The claims about turns are held to rules/rulebook.stet, which states those rules a second time. All the claims are about calls that return.

## What's only tested

- The size of the patch after each strap, and that dealing a layout comes to an end.
- That the search picks its best turn. It's compared with a search that prunes nothing, up to three turns deep.
- That each puzzle takes just the turns that it says and has one way to begin, by trying every line.
- All that the page shows and does: the choices on the board, the close-up, the tilt, the list after a loss, Undo, hints, keys, saving and small screens. The side view exaggerates the tilt, and uses floating point. No rule reads it.

No test checks how the sounds sound.

## The code

| In site/src | What it has |
|-|-|
| rules/ | The game, the search and the puzzles, with no vars or views |
| play.stet | The game on the page, the turn that's being chosen and the rival's reply |
| views/, art/ | The panels and dialogs, and the drawings that they share |
| keys, logbook, sounds, sway, words | The keyboard, past wins, noises, the side view's spring, and English |

It uses Stet's look, icons, dialogs and shortcuts. It leaves out extra/data_table, since the list after a loss is four short groups of buttons with nothing to sort or filter. It leaves out extra/undo, since a game already keeps its turns, which have to outlast a reload.
