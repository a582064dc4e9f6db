# Reviews

## 2027-01-08, at dab7bd7

Two bugs, both in picked journeys. Neither breaks a proved rule or a rule of SPEC.md.

### What was tried

- About 6,000 generated games, against each rival and a friend, that mix following the plan, straying
  and picking. Picks bound for the time on their waybills, and a followed plan never got worse while
  the other side waited. Some 3,300 of the games were closed, and each had the points of waiting to
  the end, and was rebuilt the same from its moves.
- The proved rules, in 1,600 more games: room on trains, abandoning (against a separate search of the
  timetable), saving jobs, and the plan coming true. Following the plan on all 365 days, against each
  rival, with and without closing.
- On the page: double clicks, random steps, two tabs, putting back an earlier save, full storage, odd
  day numbers, and the desk's buttons from 8:30 on in three games, at 1280 and 390 pixels.

### Bugs

**1. A friend who looks at your journey changes your plan.** Start day 17 against a friend. Both wait
until 9:10, and Red waits then too. On Blue's turn, open "Red's bags", select Hatbox, and press
"Arrive 10:10". Blue waits. From there Red presses only Follow the plan, and Blue only waits.

- Right: at 9:20 Red's total is 4, and Red wins 4 to 0, as happens without Blue's press. Red picked
  nothing, and one side shouldn't be able to book the other's bags. Pressing a journey is the only way
  to see another of the rival's routes, so a player who's looking for a train to fill will do it.
- Seen: Hatbox is marked "Picked" in Red's plan, Exam papers are left out, and the total is 1. Red
  wins 1 to 0.
- If Red had picked "Arrive 11:10" at 9:10, Blue's press replaces that pick, and Take back doesn't
  restore it.

**2. A bag's row and waybill drop a pick that still binds, and advise against it.** Start day 12
against Mr Pennifold. Press Follow the plan, select Fruitcake, pick "Arrive 8:00", and press Follow
the plan again. It's 6:20.

- Right: the row and the waybill keep to the 8:00 journey, whose next job is "Cart to Saltby, from
  7:10". It still has room, and README.md has a row go back to its best journey only when the pick has
  stopped working.
- Seen: the row says "Booked for 8:00, as picked", but the waybill has no such journey, and shows
  "Arrive 6:50" as the chosen one. The map and the graph draw that, and the row's button is "Net at
  Crossley". Press it, and the row says both "Booked for 8:00, as picked" and "All set, due in at
  6:50". Follow the plan then undoes that net, with "Net Fruitcake at Ashby".
- It also happens on day 97 against Mr Pennifold. Follow the plan to 6:20, pick "Arrive 9:10" for
  Contracts, and follow it on to 7:10. The waybill has only 7:50 and 8:40.

### For the owner to decide

- **Should Close the day warn that it may cost points?** It does as the ticket says, but it shows
  while a rival can still free or fill a train. For a player who follows the plan, it showed in 981 of
  1,095 games. In 17, following on would have scored more: on day 193, closing at 9:40 loses to Miss
  Quill by 15 to 12, and following on draws. In 8, a booked bag wasn't delivered: on day 257 against
  Miss Quill, Banknotes are "All set" at 10:00, and are crowded out. It can't be taken back.
- **Should Take back undo a later pick?** README.md says that it brings back the earlier plan, but a
  pick outlasts it. On day 17 against a friend, with both waiting, pick Hatbox's "Arrive 10:10" at
  9:20, and take back twice. The job at 9:10 was to hang Exam papers, and is now to hang Hatbox.
- **Should a save that's cut short get a notice?** One with a move that isn't allowed opens at that
  move without a word, as README.md says. Only a save that was edited by hand was seen to do this.
