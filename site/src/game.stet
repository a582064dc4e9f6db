// A morning's contest. In each tick red takes a turn, then blue does, and then the trains run.
import ./board { Board, follows }
import ./events { Event }
import ./hope { is_hopeless }
import ./mail { Bag, Place, Side }
import ./moves { Job, Move, place_after }

// `past` has the board at the end of each tick, after both turns and before the trains ran.
// `is_closed` says that the day was ended early, and the bags that were still out were given up.
pub type Game {
  pub readonly board: Board,
  pub readonly moves: List<Move> = [],
  pub readonly past: List<Board> = [],
  pub readonly log: List<Event> = [],
  pub readonly abandoned: List<Int> = [],
  pub readonly is_closed: Bool = false,
}
  // A delivery is only ever called impossible if it is.
  claim every id in @abandoned {
    0 <= id < @board.bags.size and is_hopeless(@board.trains, @board.bags[id], @board.now)
  }
  // Red's turn never ends the game, so blue can always answer.
  claim @moves.size % 2 == 0
    or (not @is_closed
      and any id, bag in @board.bags { bag.place is not :shelf(_, _) and not @abandoned.has(id) })

pub fn Game.new(take board: Board) -> Game {
  claim result.board == board and not result.is_closed

  Game { board }
}

// Plays the moves in order, as far as the first one that isn't allowed.
pub fn replay(take board: Board, moves: [Move]) -> Game {
  claim result.board.has_deal_of(board) and not result.is_closed

  var game = Game(board)
  for move in moves {
    if not game.play(move) { break }
  }

  game
}

pub fn Game.mover(self) -> Side {
  if @moves.size % 2 == 0 { :red } else { :blue }
}

pub fn Game.is_movers(self, id: Int) -> Bool { @board.bags[id].owner() == @mover() }

pub fn Game.is_open(self, id: Int) -> Bool {
  @board.bags[id].place is not :shelf(_, _) and not @is_lost(id)
}

// Whether the bag was abandoned as impossible, or given up at the close.
pub fn Game.is_lost(self, id: Int) -> Bool {
  @abandoned.has(id) or (@is_closed and @board.bags[id].place is not :shelf(_, _))
}

pub fn Game.oldest_open(self, side: Side) -> Int? {
  @board.bags_of(side).filter(id => @is_open(id)).min_by(id => @board.bags[id].mail.posted)
}

pub fn Game.is_over(self) -> Bool {
  claim result
    == (@is_closed
      or every id, bag in @board.bags { bag.place is :shelf(_, _) or @abandoned.has(id) })

  not @board.ids().any(id => @is_open(id))
}

// What the side whose turn it is may do with the bag.
pub fn Game.jobs_for(self, id: Int) -> List<Job> {
  if @is_over() or not @is_movers(id) { [] } else { @board.jobs_for(id) }
}

pub fn Game.leader(self) -> Side? {
  lead = @board.score(:red) - @board.score(:blue)
  if lead > 0 { :red } else if lead < 0 { :blue } else { none }
}

pub fn Game.board_at(self, time: Int) -> read Board { @past.get(time) else @board }

pub fn Game.story_of(self, id: Int) -> List<Event> { @log.filter(event => event.bag == id) }

pub fn Game.loss_of(self, id: Int) -> Event? {
  @story_of(id).first_where(event => event.what is :abandoned | :given_up)
}

// The bags that were aboard the trains that left this one hanging.
pub fn Game.crowders_of(self, id: Int) -> List<Int> {
  var crowders = Set<Int>()
  for event in @story_of(id) {
    :left_hanging(_, aboard) = event.what else continue
    for other in aboard { crowders.add(other) }
  }

  crowders.keys()
}

pub fn Game.news_at(self, time: Int) -> List<Event> {
  @log.filter(event => event.reported_at() == time)
}

// Returns false if the move isn't allowed.
pub fn Game.play(edit self, move: Move) -> Bool {
  claim result == (not old @is_over() and old @board.allows(old @mover(), move))
  claim if result { @moves == old @moves + [move] } else { identical(self, old self) }
  claim @board.has_deal_of(old @board)

  // No move gives a bag up. Only closing the day does.
  claim @is_closed == old @is_closed

  // The trains run after blue's turn, and then no bag is left open that's hopeless or overdue.
  spec ends_tick = old @mover() == :blue
  claim @board.now == old @board.now + if result and ends_tick { 1 } else { 0 }
  claim if result and ends_tick {
    every id in 0..@board.bags.size { @is_judged(id) }
  }

  // The job is done, and nothing else moves a bag until the trains run.
  claim every id, was in old @board.bags {
    (worked, place) = (place_once_played(was, id, move, old @board.now), @board.bags[id].place)
    if result {
      if ends_tick { follows(worked, place, @board.trains, @board.now) } else { place == worked }
    }
  }

  // That's all that happens to the board, so a rehearsal can do without the game.
  claim if result {
    worked = old @board.after_move(old @mover(), move)
    @board == if ends_tick { worked.after_tick() } else { worked }
  }

  if @is_over() or not @take_turn(move) { return false }
  if @mover() == :red {
    @run_trains()
    @abandon_hopeless()
  }

  true
}

// Ends the day as it stands, and gives up the open bags. Blue can't be denied its answer, so this
// does nothing on its turn.
pub fn Game.close(edit self) {
  claim @is_closed == (old @mover() == :red)

  // No bag moves or scores, and none is called impossible, since a train might yet have taken it.
  claim @board == old @board and @moves == old @moves and @past == old @past
  claim @abandoned == old @abandoned

  if @mover() == :blue { return }
  for id in 0..@board.bags.size {
    if @is_open(id) { @log.push(events.of_loss(@board, id, :given_up)) }
  }

  @is_closed = true
}

pub spec fn place_once_played(bag: Bag, id: Int, move: Move, now: Int) -> Place {
  if move is :work(named, job) and named == id and place_after(bag, job, now) is some(place) {
    place
  } else {
    bag.place
  }
}

pub spec fn Game.is_judged(self, id: Int) -> Bool {
  bag = @board.bags[id]
  not @is_open(id)
    or (not is_hopeless(@board.trains, bag, @board.now) and @board.now <= bag.mail.due)
}

fn Game.take_turn(edit self, move: Move) -> Bool {
  proved require not @is_over()

  before = copy @board
  if not @board.apply(@mover(), move) { return false }
  @moves.push(move)
  if move is :work(id, job) { @log.push(events.of_job(before, id, job)) }
  true
}

fn Game.run_trains(edit self) {
  proved require @mover() == :red

  before = copy @board
  @board.advance()
  @log.append(events.of_tick(before, @board))
  @past.push(before)
}

fn Game.abandon_hopeless(edit self) {
  proved require @mover() == :red
  claim @board == old @board and @moves == old @moves
  claim every id in 0..@board.bags.size { @is_judged(id) }

  for id in 0..@board.bags.size {
    if @is_open(id) and is_hopeless(@board.trains, @board.bags[id], @board.now) {
      @abandoned.push(id)
      @log.push(events.of_loss(@board, id, :abandoned))
    }
  }
}
