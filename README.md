# Mail on the Hook

A game of timetables. Two postmasters share three small railway lines, whose trains never stop. Each
has eight bags to deliver between six and noon, and one turn every ten minutes:

- **Hang** a bag on a station's eastbound or westbound hook, for the next train with room.
- **Net** it at a station down the line. Without a net, it rides on to the last station.
- **Cart** it along a road to a nearby line.

A train holds one or two bags, so a 1-point parcel can crowd out a rival's 6-point urgent bag. A late
bag scores nothing.

Pick a bag to see its journeys on the map and on the train graph, and press the button beside it to
do its next job. At the close, a diagram traces every delivery and missed connection, and you can
watch the day again. There are 365 days to play, against three computer rivals or a friend. The game
is kept in your browser.

    stet run --watch    # serves the page, and needs Node 22.15 or later
    stet test           # some of the page tests need Chromium
    stet prove

It's written in Stet, whose pages are experimental. It has only been tried in Chromium.

## The rules that it keeps

These are proved for any timetable and any play, for calls that return. That nothing hangs or panics
is only tested.

**Each bag is on exactly one hook, cart, train or destination shelf** (board.stet). A bag has one
place, by its type. No turn or tick adds, loses or relabels a bag. A turn touches only the bag that
it names, which has to be the mover's own. A tick moves a bag only from a hook to a passing train,
from a train into its net, or from a cart to the shelf at that station. A shelf is always at the
bag's own destination.

**A full train leaves the bag hanging** (board.stet). No train ever holds more than it has room for.
When one passes a hook, each bag there either boards it, or stays just as it was and the train is
full. If two trains passed one hook in the same tick, that would cover only the first, but the days'
trains are spaced apart.

**The opponent abandons a delivery as impossible only when no sequence of remaining trains could
arrive by its deadline** (hope.stet and game.stet). For every bag on the game's abandoned list, no
chain of remaining trains and carts would be in time, even if every train were empty, and no way of
playing on could make it score. The player's bags are judged in the same way. A rival that's short
of turns may still let a possible delivery slip, but it doesn't call that impossible until it is.

## What's only tested

- A bag is abandoned as soon as it's impossible, and every game ends by noon.
- Which jobs are allowed, the order of bags on one hook, and the score.
- The planner finds a journey whenever there is one, each journey arrives when it says, and "last
  chance" is true. These are tried with one bag on generated timetables, against the real rules.
- On each of the 365 days, each bag could be delivered if it had the railway to itself.
- The forecasts of full trains, and that the rivals move legally and get stronger in order.
- All that the page says and draws. The page tests play day 1, and read back the desk, the map, the
  timetable, the diagram and the ledger.

## Where the brief was silent

- A bag starts on a cart, and a net tips its catch on to a cart, or on to the shelf at its
  destination. A net is for one bag, and catches before that station's hooks are snatched.
- Red moves first in each tick, and blue sees that move before answering.
- An abandoned bag stays on the railway, where it can still be hung to take up room.
- A missed connection is a bag left hanging, carried past its destination, or abandoned.
- A save is the day's number and the moves. So a change to how days are dealt changes saved games.

## The code

It's all in site/src.

| Part | Files |
|-|-|
| The rules | clock, railway, mail, moves, board, hope, events, game, days |
| Planning and the rivals | forecast, journey, planner, agenda, rival |
| The page's state | session, plans |
| The map | atlas, scenery, map, markers, sack, pan |
| The graph | traces, grid, diagram, timetable |
| The other views | app, desk, waybill, telegraph, closing, ledger, dialogs, words |

It uses Stet's look, tabs, dialog, tooltips, data_table and zoomable. It leaves out toasts, since news
comes on every turn and would cover the desk. Only the closing diagram is zoomable: on a phone, the
map and the graph scroll to follow the play instead, at a size that can be read.
