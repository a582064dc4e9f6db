# Mail on the Hook

This is a game for people who like timetables. Two postmasters, red and blue, share three small
railway lines whose trains never stop. Each has eight bags to deliver between six and noon, and
whoever earns more points wins. A train holds only one or two bags, so your 1-point parcel can crowd
out a rival's 6-point urgent bag. There are 365 days to play, against three computer rivals or a
friend.

## Starting it

    stet run --watch    # serves the page, and needs Node 22.15 or later
    stet test           # some of the page tests need Chromium
    stet prove

Open the address that the first command prints. Stet's pages are experimental, and this one has only
been tried in Chromium.

## Playing

You're red. In each *tick* of ten minutes, you wait or do one *job*, blue sees that and answers, and
the trains run on. There are three jobs:

- **Hang** a bag on a station's eastbound or westbound hook, for the next train with room.
- **Net** it at a station down the line. Without a net, it rides on to the last station.
- **Cart** it along a road to a nearby line.

The *desk*, beside the map, has a *row* for each bag, with a button for its next job. A first visit
opens day 1 against Mr Pennifold, where Antitoxin has to get from Marram to Tarn by 7:30.

1. At 6:00, press **Cart to Crossley** in Antitoxin's row.
2. At 6:10, press **Hang eastbound** in that row.
3. At 6:20, press **Net at Denholm**.
4. Press **Follow the plan** twice, which spends two turns on your other bags. A train snatches
   Antitoxin at 6:40, and drops it in your net at 6:50.
5. Press **Cart to Tarn**. Antitoxin is delivered at 7:00, and you have 6 points.

Keep pressing **Follow the plan**, and you win by 24 to 16. A diagram then traces every delivery and
missed connection, a *ledger* lists what became of each bag, and you can watch the day again.

The rules below use these words:

- The *mover* is the side whose turn it is. A bag is *open* until it's shelved or lost.
- A *journey* is one way to deliver a bag in time, by trains and carts.
- A bag's *waybill* shows when you select it. It lists the bag's journeys, and every job that it
  allows.
- The *day plan*, or just the *plan*, fits all your bags' jobs into your remaining turns.
- A *pick* is a journey that you've pressed on a waybill. It *binds* while the plan has to keep to
  it.
- A bag is *abandoned* once it can't possibly be in time. It's *given up* if it's still out when you
  close the day early, though a train might yet have got it there.

## What's proved

These rules must always hold. They're proved for any play, except where it says otherwise. They all
rest on things that are only tested: that nothing hangs or panics, the stations' places and passing
times, the adding up of points, the log, the save, and all that the page shows or does with a press.

**Each bag is on exactly one hook, cart, train or destination shelf** (board.stet, mail.stet). No
turn or tick adds, loses or relabels a bag. A tick moves a bag only from a hook to a passing train,
from a train into its net, or from a cart to the shelf at that station. A bag is shelved only at its
own destination, in the tick that it gets there, and scores just if that's by its deadline.

**A turn does one job, with one of the mover's own bags** (moves.stet, board.stet, game.stet). Until
the game is over, every job that the rules allow is accepted, and no other. A refused move changes
nothing. The trains run after blue's turn.

**A full train leaves the bag hanging** (board.stet, days.stet). No train holds more than it has
room for. On every day's timetable, when a train passes a hook, each bag there either boards it, or
stays as it was and the train is full. No bag boards ahead of one that was hung there before it.

**A bag is abandoned only when no sequence of remaining trains could arrive by its deadline**
(hope.stet, game.stet). On either side, no trains and carts could get it there in time, even if they
were empty, so no way of playing on could make it score. After each tick, every bag that's still
open could be in time, given room. Only closing the day gives a bag up, and that doesn't abandon it.

**Closing the day gives both sides the same points as pressing Wait to the end** (last_post.stet,
game.stet). That can be less than the plan's total, or than playing on would earn. The game ends at
once or just after the last score, with the moves and the board that waiting until then would give.
The day can be closed just when the rival is a computer and the plan has no job left.

**A computer rival always answers with a legal move** (rival.stet, planner.stet). Any job that a
journey offers for this turn is legal too. Whether either is a good move is only tested.

**A computer rival never waits when it has a saving job** (rescue.stet, rival.stet). That's a job
that keeps one of its bags from being abandoned in the coming tick, and loses no other of its bags
that waiting would keep, even if a later train looks full. It's proved that such a job takes the
place of a wait if one is found, and that the move is otherwise the usual one, which may still lose
a bag. Finding the jobs is only tested. So is saving the bag with the most points, then the earliest
deadline, then the first in the ledger, by the job that the planner advises.

**The day plan comes true if it's done as listed and the other side waits** (rehearsal.stet,
day_plan.stet, game.stet). Every plan is played through by the real rules as it's made. Each job is
allowed on its turn. Each of the mover's open bags is *booked* or *left out*, and it's booked for a
time just if those jobs deliver it then. Leaving a bag out doesn't abandon it. That the game doesn't
end before the last job is only tested.

**While the other side waits, following the plan never lowers its total** (rehearsal.stet,
day_plan.stet). The proof is for a plan with no picks: its remaining turns still earn the same
total, and a new plan that starts from them earns at least as much. That each new plan does start
from them, and the rule for a plan with picks, are only tested.

**No two bags are given the same spot on the diagram** (traces.stet), and each stays on its own
station's row.

**No bag or marker on the map is given space that another has** (layout.stet). Each posted bag, and
each marker that's asked for, gets a rectangle that's inside the map and overlaps no other. Adding
the markers moves no bag. Each rectangle is checked as it's chosen, so it's only tested that there's
always room, that each is near its own place, and that the page draws within them.

## What's only tested

Nothing under "The other rules" is proved. These are only tested too, mostly in random games:

- The planner finds a journey whenever there is one, and no way of playing that bag alone beats its
  best journey with room. Only the day plan will move another bag out of the way.
- If nobody else moves, a journey with room arrives when it says, and a full one is left hanging
  where it says. Jobs can be put off to their "by" times. That only delays a last cart, and the row
  then gives the later time too.
- The warning that a move crowds out another bag is true.
- Every delivery and missed connection is logged, and lies on its bag's trace. Each bag that isn't
  delivered is lost just once. A game is rebuilt from its moves, and ends by noon.
- The rivals get stronger in order, and red's plans at 6:00 average at least 23 points.
- Each bag could be delivered if it had the railway to itself.
- Every bag's letter can be seen and clicked, on the map and on the diagram.

Speed is only measured by hand. A plan has taken up to 122 ms, and a close 0.9 seconds.

## The other rules

### On the railway

- A bag starts on a cart. A net is for one bag, catches before that station's hooks are snatched,
  and tips its catch on to a cart, or on to the shelf at its destination.
- Red's and blue's bags are dealt in pairs that take as many turns, except for a pair on nine days.
- An abandoned bag stays on the railway, where it can still be hung to take up room.

### The day plan

- The mover's plan supposes that the other side only waits, though their hanging and riding bags
  still take up room. **Follow the plan** does this turn's job, or waits on a free turn.
- The desk's **Day plan** tab lists each turn up to 11:50. While it's open, the map and the graph
  draw the selected bag's booked route, and otherwise the journey on its waybill. The graph's key
  calls either one the "route".
- A bag is left out for "no room" if every journey on its waybill is full, and otherwise because it
  "doesn't fit". The *total* is the score so far, plus the booked bags' points.
- The plan aims for the most points, but **it isn't always the best possible**. It lists no job that
  could be struck out with every arrival unchanged, unless a pick needs it. Picks aside, it leaves
  no bag out if a journey on its waybill would raise the total on free turns, or in place of one
  cheaper bag's jobs, or after a free turn now is spent on moving another bag out of the way.
- While it's followed and the other side waits, it changes only to total more, or for a pick. A
  reload shows the same plan, and **Take back** brings back the earlier one if the picks are as they
  were.
- The desk names a bag that was booked on the mover's last turn and is now left out or abandoned,
  until they move, take back or reload.

### Picks

- A pick that has room binds, even at a cost in points. It's booked for the time on its waybill, so
  its last cart isn't put off to fit anything else in. Where picks clash, the older is dropped.
- While it binds, the waybill lists what's left of it as the chosen journey, and the row and the
  drawings keep to it. Its train may look full until the plan clears it, and pressing it again
  doesn't end it. On the other side's turn, it's shown as binding if it would bind after their wait.
- A journey that's picked when full never binds, and only steers its bag's row. The plan marks it
  "Was full".
- A pick ends when you drop it in the Day plan tab, or pick another journey for its bag.
- It *lapses* once it no longer works, and the row goes back to the best journey. It then stays
  ended, even if its train is emptied. Taking back the move that ended it restores it, and Take back
  never undoes a pick.
- Pressing a journey of the other side's bag changes no pick, plan or row. It only shows that
  journey on the waybill and the drawings, until the next move, Take back or reload.

### A bag's row

A row gives the next job of the bag's pick, or else of its best journey (rows.stet). If that has no
job left, the row says one of these:

- It says **All set**, with the time that the bag is due in, only if it's delivered then when nobody
  does another job. That's checked each time, by playing the day out.
- It says **Train full** if a train on the journey is full as things stand. A note names that train.
- It says **Not set yet** if an earlier train than the picked one would take the bag, and the plan
  has still to fill that one. A note names it.

Unless it has a job that can wait, a row says **last chance** just when the bag will be abandoned
after this tick if nobody does a job first. That job may be the rival's, and the plan needn't find
it.

### Closing the day

- **Close the day** goes straight to the result. It gives no warning, can't be taken back, and
  doesn't wait for a bag that will be late.
- You wait on each turn that's skipped, even if a job would have turned up, and the rival plays as
  usual. The diagram, the stories and the replay include those turns.
- A bag that's given up, on either side, looks like an abandoned one, but its story and the ledger
  say "given up". One that wasn't yet posted is drawn at its first station, at the time of the
  close.

### The map, the diagram and the ledger

- On the map, an abandoned bag is grey and crossed, with its letter and outline in its side's color.
  In the replay, it looks so only from the time when it was abandoned.
- Each job's marker is at its hook, beside its net's nameboard or on its road. A marker or a cart
  that would cover a bag, a net, a name or a marker is moved along its road, or to the nearest clear
  spot. So is a bag that would lie on another.
- On the diagram, a bag that would hide another or a cross is moved along its station's row, and a
  dotted line ties it to where its trace ends.
- A cross marks a missed connection, which is a bag left hanging, carried past its destination,
  abandoned or given up. A bag that stands on a cart while its train goes by, or overshoots its
  junction, gets no cross unless that loses it.
- The ledger's "Crowded out by" counts every train that left the bag hanging, even after it was
  abandoned.
- From 1280 pixels up, the ledger shows all seven columns. Where they won't fit, each row becomes a
  card, with the bag's name and points.
- The buttons that start another day wait two seconds after the close.

### The save

- One game is kept in your browser, and the move that ends it can't be taken back. A reload shows
  the same result, ledger and diagram.
- The save has the day's number, the rival, the moves, the picks, the plan at each move and whether
  the day was closed. So **a day's deal must never change**, even when the planner, which helps to
  deal, does. site/src/golden has all 365 deals and some old saves, for the tests.
- An old save plays out as it did, even where a rival waited that would now save a bag. If it has no
  plan it gets a new one, and its picks bind if they still work. Any for a computer rival's bags are
  ignored.
- If the save can't be read, the page opens day 1 and says so, until you move or start a game. One
  that can be read is played as far as its first move that isn't allowed, with no notice, and if
  that cuts it short, it's no longer closed.

## The code

It's all in site/src.

| Part | Files |
|-|-|
| The rules | clock, railway, leg, mail, moves, board, hope, proofs/hope, events, game, days |
| Journeys and the rivals | forecast, journey, planner, agenda, rescue, rival |
| The day plan | rehearsal, booking, fitting, day_plan |
| Picks | picks for what one is, and picking for its life from press to end |
| A bag's advice and row | advice, rows |
| Closing the day | last_post |
| The page's state | session, save, selection, playback |
| The map | measures, atlas, layout, scenery, map, markers, sack, pan |
| The graph | traces, grid, diagram, timetable |
| The other views | app, desk, plan_bar, plan_sheet, waybill, telegraph, closing, ledger, dialogs |
| Wording | words, sides |

The page uses Stet's look, tabs, dialog, tooltips, data_table and zoomable. It leaves out toasts,
since news comes on every turn and would cover the desk. Only the closing diagram is zoomable: on a
phone, the map and the graph scroll to follow the play instead, at a size that can be read.
