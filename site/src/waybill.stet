// The selected bag's journeys, and every job that could be done with it.
import ./advice
import ./clock
import ./forecast { crowded_out_by }
import ./journey { Journey }
import ./leg { Leg }
import ./moves { Job }
import ./picking
import ./sack { SackIcon }
import ./session
import ./words

pub view Waybill(id: Int) {
  live board = session.game.board
  live bag = @board.bags[id]
  live contents = @bag.mail.contents
  live jobs = session.game.jobs_for(id)

  <article class="waybill of-{@contents.owner.name}">
    <header>
      <SackIcon contents={@contents}/>
      <div>
        <h3>"{@contents.label} {words.errand(@bag.mail)}"</h3>
        <p>"{@contents.rate.label} · {words.whereabouts(@bag, @board.now)}"</p>
      </div>
      <span class="stamp" class.void={session.game.is_lost(id)}>
        {words.points(@contents.rate.points)}
      </span>
    </header>
    if advice.shown_for(id) is some(shown) {
      <Journeys id={id} shown={shown}/>
    } else if session.game.is_open(id) {
      <p>"It can't get there in time from here."</p>
    }
    if not @jobs.is_empty() {
      <h4>"Every move for this bag"</h4>
      <div class="jobs">
        for job in @jobs key words.order(job, @bag.last_seen_at(@board.now)) {
          <div>
            <JobButton id={id} job={job}/>
            if crowding_note(id, job) is some(note) { <small>{note}</small> }
          </div>
        }
      </div>
    }
    <Story id={id}/>
  </article>
}

view Story(id: Int) {
  live story = session.game.story_of(id)

  if @story.is_empty() { return }
  if not session.game.is_over() { <h4>"So far"</h4> }
  <ol class="story">
    for index, event in @story key index {
      <li class.missed={event.is_missed_connection()}>
        <b>"{clock.label(event.time)} "</b>
        <span>{words.report(session.game.board, event)}</span>
      </li>
    }
  </ol>
}

view Journeys(id: Int, shown: Journey) {
  <div class="journeys" role="group" aria-label="Journeys">
    for index, journey in advice.by_bag[id].journeys key index {
      <button class="plain" aria-pressed={journey == shown} on.click={picking.press(id, journey)}>
        <b>"Arrive {clock.label(journey.arrives)} "</b>
        <small>
          {words.turns(journey.chores.size)}
          if journey.full is not none { ", but full" }
        </small>
      </button>
    }
  </div>
  <ol class="legs">
    for index, leg in shown.legs key index { <Ride id={id} leg={leg}/> }
  </ol>
}

view Ride(id: Int, leg: Leg) {
  <li class="on-{leg.from.line.name}" class.by-road={leg.train is none}>
    <span class="times">"{clock.label(leg.departs())}–{clock.label(leg.arrives)} "</span>
    <span class="way">
      {words.ride(leg)}
      if leg.train is some(train) {
        others =
          session.outlook.others_aboard(train, max(leg.departs(), session.game.board.now), id)
        <small>
          " Holds {Int(train.room).with_noun("bag", "bags")}"
          if not others.is_empty() {
            ", with {words.bag_names(session.game.board, others)} aboard"
          }
        </small>
      }
    </span>
  </li>
}

fn crowding_note(id: Int, job: Job) -> Text? {
  misses = crowded_out_by(session.game.board, session.game.mover(), :work(id, job))
  if misses.is_empty() { none } else { words.crowding(session.game.board, misses) }
}

pub view JobButton(id: Int, job: Job, ...button) {
  live at = session.game.board.bags[id].last_seen_at(session.game.board.now)

  <button class="small" on.click={session.work(id, job, event)} ...>{words.order(job, @at)}</button>
}
