// Mail on the Hook, a game in which rival postmasters hang bags for trains that never stop.
import widgets/tooltips
import ./board { Board }
import ./clock
import ./closing { Closing, Result }
import ./days
import ./desk { Desk }
import ./dialogs { NewGame, Rules }
import ./mail { Side }
import ./map { RailwayMap }
import ./session
import ./sides
import ./telegraph { Telegraph }
import ./timetable { Timetable }

// The page only plays on a day's deal, whose trains are spaced apart.
claim never uses Board.new except [days.deal]

view Page() {
  <div class="office light">
    <Masthead/>
    <main>
      <div class="wall">
        if session.game.is_over() {
          <Closing/>
        } else {
          <div class="sheet"><RailwayMap/></div>
          <Telegraph/>
          <Timetable/>
        }
      </div>
      if session.game.is_over() { <Result/> } else { <Desk/> }
    </main>
    <tooltips.Tooltips/>
  </div>
}

view Masthead() {
  var shows_rules = false
  var shows_new_game = false

  <header class="masthead">
    <hgroup>
      <h1>"Mail on the Hook"</h1>
      <p>"Moor, Vale & Coast Railway · Day {session.day}"</p>
    </hgroup>
    <div class="scoreboard">
      <Score side={:red}/>
      <p class="clock">{clock.label(session.game.board.now)}</p>
      <Score side={:blue}/>
    </div>
    <nav>
      <button class="small" on.click={@shows_rules = true}>"Rules"</button>
      <button class="small" on.click={@shows_new_game = true}>"New game"</button>
    </nav>
  </header>
  if @shows_rules { <Rules on.close={@shows_rules = false}/> }
  if @shows_new_game { <NewGame on.close={@shows_new_game = false}/> }
}

view Score(side: Side) {
  <p class="score of-{side.name}">
    <span>"{sides.name(side)} "</span>
    <b>"{session.game.board.score(side)}"</b>
  </p>
}
