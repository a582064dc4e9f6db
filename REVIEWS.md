# Reviews

## 2027-01-08, at dab7bd7

Two bugs, both in picked journeys. Neither breaks a proved rule or a rule of SPEC.md.

### What was tried

- About 6,000 generated games, against each rival and a friend, that mix following the plan, straying
  and picking. Picks bound for the time on their waybills, and a followed plan never got worse while
  the other side waited. Some 3,300 of the games were closed, and each had the points of waiting to
  the end, and was rebuilt the same from its moves.
- The proved rules, in 1,600 more games: room on trains, abandoning (against a separate search of the
  timetable), saving jobs, and the plan coming true. Following the plan on all 365 days, against each
  rival, with and without closing.
- On the page: double clicks, random steps, two tabs, putting back an earlier save, full storage, odd
  day numbers, and the desk's buttons from 8:30 on in three games, at 1280 and 390 pixels.

### Bugs

**1. A friend who looks at your journey changes your plan.** Start day 17 against a friend. Both wait
until 9:10, and Red waits then too. On Blue's turn, open "Red's bags", select Hatbox, and press
"Arrive 10:10". Blue waits. From there Red presses only Follow the plan, and Blue only waits.

- Right: at 9:20 Red's total is 4, and Red wins 4 to 0, as happens without Blue's press. Red picked
  nothing, and one side shouldn't be able to book the other's bags. Pressing a journey is the only way
  to see another of the rival's routes, so a player who's looking for a train to fill will do it.
- Seen: Hatbox is marked "Picked" in Red's plan, Exam papers are left out, and the total is 1. Red
  wins 1 to 0.
- If Red had picked "Arrive 11:10" at 9:10, Blue's press replaces that pick, and Take back doesn't
  restore it.

**2. A bag's row and waybill drop a pick that still binds, and advise against it.** Start day 12
against Mr Pennifold. Press Follow the plan, select Fruitcake, pick "Arrive 8:00", and press Follow
the plan again. It's 6:20.

- Right: the row and the waybill keep to the 8:00 journey, whose next job is "Cart to Saltby, from
  7:10". It still has room, and README.md has a row go back to its best journey only when the pick has
  stopped working.
- Seen: the row says "Booked for 8:00, as picked", but the waybill has no such journey, and shows
  "Arrive 6:50" as the chosen one. The map and the graph draw that, and the row's button is "Net at
  Crossley". Press it, and the row says both "Booked for 8:00, as picked" and "All set, due in at
  6:50". Follow the plan then undoes that net, with "Net Fruitcake at Ashby".
- It also happens on day 97 against Mr Pennifold. Follow the plan to 6:20, pick "Arrive 9:10" for
  Contracts, and follow it on to 7:10. The waybill has only 7:50 and 8:40.

### For the owner to decide

- **Should Close the day warn that it may cost points?** It does as the ticket says, but it shows
  while a rival can still free or fill a train. For a player who follows the plan, it showed in 981 of
  1,095 games. In 17, following on would have scored more: on day 193, closing at 9:40 loses to Miss
  Quill by 15 to 12, and following on draws. In 8, a booked bag wasn't delivered: on day 257 against
  Miss Quill, Banknotes are "All set" at 10:00, and are crowded out. It can't be taken back.
- **Should Take back undo a later pick?** README.md says that it brings back the earlier plan, but a
  pick outlasts it. On day 17 against a friend, with both waiting, pick Hatbox's "Arrive 10:10" at
  9:20, and take back twice. The job at 9:10 was to hang Exam papers, and is now to hang Hatbox.
- **Should a save that's cut short get a notice?** One with a move that isn't allowed opens at that
  move without a word, as README.md says. Only a save that was edited by hand was seen to do this.

## 2027-01-08, a second look, at 257fb00

Two small bugs, both of which hide a bag on the map. Neither breaks a proved rule or a rule of SPEC.md.
No code has changed since the review above, so its two bugs are still open, and they matter more.

### What was tried

- The built site in Chromium, against a separate model of the rules, in 236 games that mix the plan
  with stray moves. At each turn, the score, the telegraph, where the rows said their bags were, and
  the selected bag's moves and "Crowds out" warnings all agreed. So did every story, ledger row, trace
  and cross at the close, and every bag's place at each time in 179 replays.
- Whether each bag can be seen and pressed, on the map, in the replay and on the closing diagram.
- The plan's three promises about left-out bags, in about 45,000 positions against Mr Pennifold and
  Miss Quill. No bag with "no room" could have been delivered by its own jobs alone.
- About 1,650 picks, up to two at a time. None was dropped while their jobs could all still be done.
- In 730 games, neither of those two rivals did a job that lost its own bag on the spot, or that
  spoiled one that would have arrived unaided.
- Playing by keyboard and by touch, sorting and filtering the ledger, dark mode, short windows, and
  double clicks on the dialogs and on about 3,500 job buttons.

### Bugs

**1. The "cart" marker hides a delivered bag, and takes its click.** Start day 8 against Mr Pennifold,
in a window of 1280 by 800. Press only Follow the plan, until 8:40.

- Right: Fruitcake has just been delivered, so it shows on Elmstead's shelf, and a click selects it.
  The day plan's ticket had the "net" marker moved for hiding a bag in the same way.
- Seen: the marker covers Fruitcake, and part of the bag beside it. A click there spends the turn on
  carting Banknotes, and the total falls from 24 to 18. Take back is the only way to undo it.
- A marker covers a shelved bag's letter on 5 of the first 12 days, played like this. It was seen on
  all five roads.

**2. When both sides cart along one road, red's bag vanishes.** Start day 17 against Mrs Thackeray.
Press only Follow the plan to the end, and wind the replay to 7:20.

- Right: Contracts and Serum both show on the road from Barrow to Ravenscar, as their stories say.
- Seen: only Serum shows. Contracts is drawn exactly under it, so it's nowhere on the map, and can't be
  pressed there.
- Following the plan against Miss Quill, both sides cart the same way at once on 74 of the 365 days.

### For the owner to decide

- **Should the desk say when your own parcel is about to cost you an urgent bag?** Follow the plan on
  day 113 against Miss Quill, until 8:50. Antitoxin's row says "All set, due in at 9:10", and also "no
  room" and that the 9:00 is full. It doesn't say "last chance", but Antitoxin is abandoned at 9:00,
  and Miss Quill wins 17 to 12. Netting your own Gumboots at Denholm delivers it, and draws 17 all.
  The plan needn't be the best, and this turn isn't free, so it's within the rules. On 7 of the 365
  days against her, a bag with "no room" had such a last turn, when a job with another would keep it.
- **Should "Crowded out by" count what happens after a bag is lost?** Follow the plan to the end of
  day 1 against Mrs Thackeray. The ledger has Kippers "Abandoned at 7:20" and crowded out by "Gumboots
  and Newspapers", and the result counts them as left hanging. That reads as the cause, but those
  trains passed at 8:10 and 8:30. No train had left Kippers hanging when they were abandoned.
