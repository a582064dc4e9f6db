# Mail on the Hook

A game of timetables. Two postmasters share three small railway lines, whose trains never stop. Each
has eight bags to deliver between six and noon, and one turn every ten minutes:

- **Hang** a bag on a station's eastbound or westbound hook, for the next train with room.
- **Net** it at a station down the line. Without a net, it rides on to the last station.
- **Cart** it along a road to a nearby line.

A train holds one or two bags, so a 1-point parcel can crowd out a rival's 6-point urgent bag. A late
bag scores nothing.

Pick a bag to see its journeys on the map and on the train graph, and press the button beside it to
do its next job, or follow one plan for all your bags. At the close, a diagram traces every delivery
and missed connection, and you can watch the day again. There are 365 days to play, against three
computer rivals or a friend. The game is kept in your browser.

    stet run --watch    # serves the page, and needs Node 22.15 or later
    stet test           # some of the page tests need Chromium
    stet prove

It's written in Stet, whose pages are experimental. It has only been tried in Chromium.

## The day plan

The player to move, red or blue, gets one plan for the rest of the day. It supposes that the other
side only waits, though their hanging and riding bags still take up room. **Follow the plan** does
this turn's job, or waits on a free turn. Every other move is still allowed. The desk's **Day plan**
tab has the whole plan, and while that's open, the map and the graph draw the selected bag's booked
route in place of its own advice. The graph's key calls either one the "route".

- It lists each turn up to 11:50, with its job or as free. Each open bag is *booked*, with its arrival
  time, or *left out*: for "no room" if every journey on its waybill is full, and otherwise because it
  "doesn't fit". The *total* is the score so far, plus the booked bags' points.
- Done as listed, every job is allowed and each booked bag arrives just when it says. Leaving a bag out
  never abandons it.
- It aims for the most points, but **it isn't always the best possible**. It lists no job that could be
  struck out with every arrival unchanged, unless a pick needs it. Picks aside, it leaves no bag out
  if a journey on its waybill would raise the total on free turns, or in place of one cheaper bag's
  jobs, or after a free turn now is spent on moving another bag out of the way.
- While it's followed and the other side waits, it changes only to total more, or for a pick. A reload
  shows the same plan. A pick outlasts Take back, so that brings back the earlier plan only if the
  picks are as they were.
- Picking a journey that has room books the bag on it, even at a cost in points. Where picks clash,
  the older is dropped. A pick binds until it no longer works, and one picked when full never binds.
- While a pick binds, its waybill lists what's left of it as the chosen journey, and the bag's row and
  the drawings keep to it, even if its train is full until the plan clears it. The other journeys can
  still be picked. On the other side's turn, it's shown as binding if it would bind after a wait.
- Pressing a journey of the other side's bag only shows it, on the waybill, the map and the graph,
  until the next move, Take back or reload. It changes no pick, no plan and no row.
- The desk names a bag that was booked on the mover's last turn and is now left out or abandoned,
  until they move, take back or reload.

## A bag's row

A row gives the next job of the bag's pick, or else of its best journey. If that has no job left, it
says one of these:

- **All set**, with the time that it's due in, only if it's delivered then when nobody does another job.
- **Train full**, if a train on the journey is full as things stand. A note names that train. Under
  it, the row says "last chance" just when the bag will be abandoned after this tick, unless someone
  does a job first. The plan needn't find that job.
- **Not set yet**, if an earlier train than the picked one would take it as things stand, and the plan
  has still to fill that one. A note names the train.

## Closing the day

Against a computer rival, the desk has a **Close the day** button while the player's plan has no job
on any remaining turn. It goes straight to the result, with no warning.

- The player waits on each turn that's skipped, even if a job would have turned up, and the rival
  plays as usual. Those turns are in the diagram, the stories and the replay, like any others.
- The day closes with its last delivery, by either side, or at once if there's none to come. So both
  sides get the same points as if the player had pressed Wait to the end.
- Any bag that's still out then, on either side, is *given up*, and shows as lost. That isn't being
  abandoned as impossible, since a train might still have got it there, and the page doesn't say so.
- It can't be taken back, and a reload shows the same result, ledger and diagram.

## Limits

- A missed connection is a bag left hanging, carried past its destination, abandoned or given up. One
  that stands on a cart while its train goes by, or overshoots its junction, gets no cross unless that
  loses it. The page doesn't guess at which journey was meant.
- The ledger's "Crowded out by" counts every train that left the bag hanging, even after it was
  abandoned.
- Only one game is kept, and the move that ends it can't be taken back.
- On nine days, a matched pair of bags takes red and blue different numbers of turns. They stay as
  they're dealt.

## The rules that it keeps

These are proved for any play, except where it says otherwise. They all share four gaps, which are
only tested:

- that nothing hangs or panics;
- where the stations are, and when a train passes each (railway.stet);
- adding up the bags' points into a score or a plan's total;
- the log of events, the save, and all that the page shows or does with a press.

**Each bag is on exactly one hook, cart, train or destination shelf** (board.stet and mail.stet). No
turn or tick adds, loses or relabels a bag. A tick moves a bag only from a hook to a passing train,
from a train into its net, or from a cart to the shelf at that station. A bag is shelved only at its
own destination, in the very tick that it gets there, and scores just if that's by its deadline.

**A turn does one job, with one of the mover's own bags** (moves.stet, board.stet and game.stet). Until
the game is over, every job that the rules allow is accepted, and no other. A refused move changes
nothing. The trains run after blue's turn.

**A full train leaves the bag hanging** (board.stet and days.stet). No train ever holds more than it
has room for. On every day's timetable, when a train passes a hook, each bag there either boards it,
or stays just as it was and the train is full. No bag boards ahead of one that was hung there before
it.

**The opponent abandons a delivery as impossible only when no sequence of remaining trains could
arrive by its deadline** (hope.stet and game.stet). An abandoned bag couldn't be in time by any trains
and carts, even if every train were empty, so no way of playing on could make it score. After each
tick, every bag that's still open could be in time, given room. The player's bags are judged in the
same way. Closing the day can *give up* a bag that could still have arrived, but doesn't abandon it.
Nothing else gives a bag up.

**Closing the day gives both sides the same points as pressing Wait to the end** (last_post.stet and
game.stet). That can be less than the plan's total, or than playing on would earn. The game ends at
once or just after the last score, with the moves and the board that waiting until then would give.
The day can be closed just when the rival is a computer and the plan has no job left.

**A computer rival never waits when it has a saving job** (rescue.stet and rival.stet). That's a job
that keeps one of its bags from being abandoned in the coming tick, and loses no other of its bags
that waiting would keep. It counts even if a later train looks full. It's proved that the rival does
such a job in place of a wait if it finds one, and otherwise makes its usual move. So it may still
lose a bag by spending its turn on another job. Finding the saving jobs is only tested. So is choosing
which bag to save: the one with the most points, then the earliest deadline, then the first in the
ledger.

**Each computer rival always answers with a legal move** (rival.stet and planner.stet). Any job that a
bag's journey offers for this turn is legal too. Whether either is a good move is only tested.

**The day plan comes true if it's done as listed and the other side waits** (rehearsal.stet,
day_plan.stet and game.stet). Every plan is played through by the real rules as it's made. Each job is
allowed on its turn. Each of the mover's open bags is booked or left out, and it's booked for a time
just if those jobs deliver it then. Leaving a bag out doesn't abandon it. How many bags get booked,
why one is left out, and that the game doesn't end before the last job are only tested.

**While the other side waits, following the plan never lowers its total** (rehearsal.stet and
day_plan.stet). A rival's job can lower it. The proof is for a plan with no picks: its remaining turns
still earn the same total, and a new plan that starts from those turns earns at least as much. That
each new plan does start from them, and the rule for a plan with picks, are only tested.

**No two bags are given the same spot on the diagram** (traces.stet), and each stays on its own
station's row. That they're clear of the crosses is only tested.

**No bag or marker on the map is given space that another has** (layout.stet). Each posted bag, and
each marker that's asked for, gets a rectangle that's inside the map and overlaps no other. Adding the
markers moves no bag. Each rectangle is checked as it's chosen, so that there's always room is only
tested. So is that each is near its own place, and that the page draws within them.

## What's only tested

- The planner finds a journey whenever there is one. If nobody else moves, a journey with room arrives
  when it says, and a full one is left hanging where it says. That goes for jobs done on their first
  turns or at their "by" times. Only a last cart gets in later for being put off, and the desk then
  gives that time too.
- "Last chance" means that the bag is abandoned after this tick, unless someone does a job first. That
  may be the rival, whose net can fill or empty a train.
- Those two are tried against the real rules, with one bag on generated timetables, and with all
  sixteen at every turn of random games.
- Among full trains, no way of playing a bag beats its best journey with room. A bag's own advice looks
  at that bag alone, so only the day plan will move another out of the way.
- How good the day plan is. In random games, it's compared with trying every job struck out, and every
  way of adding a left-out bag's journeys. At 6:00, red's totals average 23.1 over the 365 days.
- That a followed plan changes only to total more, and all that's said above of picks and the notice.
  In random games, a pick that binds is compared with the way that the plan books, on the waybill, the
  row and the map. Pressing the other side's journeys leaves the save as it was.
- "All set" is checked each time that it's shown, by playing the day out with no jobs. In random games,
  it and "Train full" are compared with what waiting really does.
- The time that planning takes is only measured by hand. In 43,000 random positions, as JavaScript, it
  averaged 4 ms. The slowest took 58 ms, or 122 ms with most bags picked.
- A day that's closed has the log that waiting would give, up to its last delivery. Whenever it's
  closed, each bag that isn't delivered is lost just once, at a point on its trace.
- The time that closing takes is only measured by hand. The earliest close that was found, at 8:50 on
  day 206 against Mrs Thackeray, took about 0.9 seconds in the tests' Chromium.
- In random games, every delivery and missed connection is logged and lies on its bag's trace, the
  game is rebuilt from its moves, and it ends by noon.
- Each rival gets through random play without a panic, and they get stronger in order.
- On each of the 365 days, each bag could be delivered if it had the railway to itself.
- All 365 deals are as they first were, and old saves still play out the same, even where a rival
  waited that would now save a bag. They're kept in site/src/golden.
- The warnings that a move crowds out another bag.
- All that the page says and draws. The page tests mostly play day 1, and read back the desk, the map,
  the timetable, the diagram and the ledger. On the most crowded days, they check that every bag is in
  view, and that its letter on the closing diagram is clear and picks it. At the busiest times on the
  map, they point at and click every letter, and measure the markers. They measure the ledger at widths
  from 390 to 2560 pixels.

## Where the brief was silent

- A bag starts on a cart, and a net tips its catch on to a cart, or on to the shelf at its
  destination. A net is for one bag, and catches before that station's hooks are snatched.
- Red moves first in each tick, and blue sees that move before answering.
- An abandoned bag stays on the railway, where it can still be hung to take up room.
- Among one bag's saving jobs, a rival takes the planner's advice.
- On the map, an abandoned bag is grey and crossed, with its letter and outline in its side's color.
  In the replay, it looks so only from the time when it was abandoned.
- On the map, a cart that would hide a bag, a net or a station's name is shown further along its road.
  Any other bag that would lie on another is moved to the nearest clear spot.
- On the diagram, a bag that would hide another or a cross is moved along its station's row, and a
  dotted line ties it to where its trace ends.
- From 1280 pixels up, the ledger shows all seven columns. Where they won't fit, each row becomes a
  card, with the bag's name and points.
- A pick is for the time on its waybill, so a last cart isn't put off to fit another bag or pick in.
- A pick that has stopped working stays ended, even if its train is later emptied, and the bag's row
  goes back to its best journey. Taking back the move that ended it restores it.
- A journey that was picked when full is marked "Was full" in the plan. It only steers the bag's row.
  Pressing a pick that binds doesn't end it, even while its train looks full.
- A "hang" marker on the map is at its hook, a "net" marker is beside its station's nameboard, and a
  "cart" marker is on its road. One that would cover a bag, a net, a name or another marker is moved
  along that road, or to the nearest clear spot.
- A bag that's given up looks like an abandoned one, but its story and the ledger say "given up". One
  that wasn't yet posted is drawn at its first station, at the time of the close.
- A bag that's shelved too late isn't a delivery, so the close doesn't wait for it.
- A save is the day's number, the moves, the journeys that were picked, the plan at each move and
  whether the day was closed. So a day's deal must never change, and since the planner helps to deal,
  a change there has to keep the deals too. A save from before there were plans gets a new one, and
  its picks bind if they still work. Any that it has for a computer rival's bags are ignored.
- If the save can't be read, the page opens day 1 and says so, until the player moves or starts a game.
  One that can be read is played as far as its first move that isn't allowed, with no notice.
  If it's cut short like that, it's no longer closed.
- The buttons that start another day wait two seconds after the close, so that a press that was meant
  for the desk doesn't lose the result.

## The code

It's all in site/src.

| Part | Files |
|-|-|
| The rules | clock, railway, mail, moves, board, hope, events, game, days |
| Planning and the rivals | forecast, journey, planner, agenda, rescue, rival |
| The day plan | rehearsal, booking, fitting, picks, day_plan |
| Closing the day | last_post |
| The page's state | session, plans |
| The map | atlas, layout, scenery, map, markers, sack, pan |
| The graph | traces, grid, diagram, timetable |
| The other views | app, desk, plan_bar, plan_sheet, waybill, telegraph, closing, ledger, dialogs, words |

It uses Stet's look, tabs, dialog, tooltips, data_table and zoomable. It leaves out toasts, since news
comes on every turn and would cover the desk. Only the closing diagram is zoomable: on a phone, the
map and the graph scroll to follow the play instead, at a size that can be read.
