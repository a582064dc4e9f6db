// Mail on the Hook, a game in which rival postmasters hang bags for trains that never stop.
import widgets/tooltips
import ./clock
import ./desk { Desk }
import ./mail { Side }
import ./map { RailwayMap }
import ./session
import ./telegraph { Telegraph }
import ./timetable { Timetable }

view Page() {
  <div class="office light">
    <Masthead/>
    <main>
      <div class="wall">
        <div class="sheet scrolls"><RailwayMap/></div>
        <Telegraph/>
        <Timetable/>
      </div>
      <Desk/>
    </main>
    <tooltips.Tooltips/>
  </div>
}

view Masthead() {
  <header class="masthead">
    <hgroup>
      <h1>"Mail on the Hook"</h1>
      <p>"Moor, Vale & Coast Railway · Day {session.day}"</p>
    </hgroup>
    <div class="scoreboard">
      <Score side={:red}/>
      <p class="clock">{clock.label(session.game.board.now)}</p>
      <Score side={:blue}/>
    </div>
  </header>
}

view Score(side: Side) {
  <p class="score of-{side.name}">
    <span>"{session.name(side)} "</span>
    <b>"{session.game.board.score(side)}"</b>
  </p>
}
