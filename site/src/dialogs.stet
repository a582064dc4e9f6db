// The rules, and the form that starts a new game.
import widgets/dialog
import ./days { Day }
import ./mail { Contents }
import ./rival { Rival }
import ./sack { SackIcon }
import ./session
import ./words

pub view NewGame(on.close) {
  var opponent = session.opponent
  var day: Day? = session.day

  fn begin() {
    session.start(@day else return, @opponent)
    on.close()
  }

  <dialog.Dialog aria-label="Start a game" on.close={on.close()}>
    <h2>"Start a game"</h2>
    <form on.submit={begin()}>
      <fieldset>
        <legend>"Your rival"</legend>
        for choice in Rival.all {
          <label>
            <input
              type="radio"
              name="rival"
              aria-label={choice.label}
              checked={@opponent == choice}
              on.change={@opponent = choice}
            />
            <span><b>{choice.label}</b><small>{choice.manner}</small></span>
          </label>
        }
      </fieldset>
      <label>
        "Day"
        <input aria-label="Day" inputmode="numeric" value={edit @day}/>
        <small>"Each day from 1 to {days.last_day} has its own timetable and mail."</small>
      </label>
      if not session.game.moves.is_empty() and not session.game.is_over() {
        <p class="warning">"This ends the game that you're playing."</p>
      }
      <footer>
        <button type="button" on.click={on.close()}>"Cancel"</button>
        <button class="primary" disabled={@day is none}>"Start"</button>
      </footer>
    </form>
  </dialog.Dialog>
}

pub view Rules(on.close) {
  <dialog.Dialog class="rules" aria-label="The rules" on.close={on.close()}>
    <h2 tabindex="-1" autofocus>"The rules"</h2>
    <p>
      "Get your eight bags to their stations by their deadlines. Whoever earns more by noon wins."
    </p>
    <p class="rates">
      for sample in [Contents.antitoxin, Contents.contracts, Contents.hatbox] {
        <span>
          <SackIcon contents={sample}/>" {sample.rate.label}, {words.points(sample.rate.points)}"
        </span>
      }
    </p>
    <p>"Every ten minutes, red and then blue does one job, or waits. Then the trains run on."</p>
    <dl>
      <dt>"Hang"</dt>
      <dd>"Put a bag on the eastbound or westbound hook. The next train with room snatches it."</dd>
      <dt>"Net"</dt>
      <dd>
        "Set a net down the line, for one bag that's hanging or aboard. Without one, the bag rides on to the standing net at the last station."
      </dd>
      <dt>"Cart"</dt>
      <dd>"Wheel a bag along a road to the nearby line. That takes ten minutes."</dd>
    </dl>
    <h3>"The day plan"</h3>
    <ul>
      <li>
        "The plan fits your bags into your turns, for as many points as it can find. "
        <b>"Follow the plan"</b>
        " does this turn's job, or waits if the turn is free. You can make any other move instead."
      </li>
      <li>
        "Each bag is booked or left out. The total is your score, plus the booked bags' points. It supposes that your rival only waits."
      </li>
      <li>
        "Pick a journey that has room to book a bag on it, even at a cost in points. You can drop the pick in the Day plan tab."
      </li>
      <li>
        "Against a computer rival, once your plan has no job left, "
        <b>"Close the day"</b>
        " skips to the last delivery as if you had waited, gives up any bag that's still out, and shows the result."
      </li>
    </ul>
    <h3>"Filling your rival's space"</h3>
    <ul>
      <li>
        "A train holds one or two bags, and a full one leaves a bag hanging. So a parcel that's hung up the line can crowd out an urgent bag."
      </li>
      <li>"Bags on one hook go in the order that they were hung."</li>
      <li>
        "Nets catch before hooks are snatched. So your parcel can keep a place for your urgent bag, if you net it at that bag's station."
      </li>
      <li>"A bag that can no longer arrive in time still takes up room."</li>
    </ul>
    <footer><button class="primary" on.click={on.close()}>"Back to the game"</button></footer>
  </dialog.Dialog>
}
