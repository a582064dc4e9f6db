// Reports what has happened to the bags.
import ./clock
import ./sack { SackIcon }
import ./session
import ./words

pub view Telegraph() {
  live now = session.game.board.now
  live news = session.game.news_at(@now)

  <div class="telegraph sheet" role="status">
    // The notice is in here so that the desk's buttons don't move when it goes.
    if session.has_lost_save {
      <p class="notice" role="alert">"The saved game couldn't be read, so this is a new one."</p>
    }
    if session.game.moves.is_empty() {
      <p>
        "The trains never stop. Each turn, "<b>"hang"</b>" a bag on a hook, set a "<b>"net"</b>
        " to catch it, or "
        <b>"cart"</b>
        " it to the next line. The red buttons show each bag's way, and "
        <b>"Follow the plan"</b>" fits your bags into your turns."
      </p>
    } else if @news.is_empty() {
      <p class="quiet">"{clock.label(@now)}, and all is quiet along the line."</p>
    }
    for event in @news key "{event.time} {event.bag} {words.report(session.game.board, event)}" {
      contents = session.game.board.bags[event.bag].mail.contents
      <p class.missed={event.is_missed_connection()}>
        <SackIcon contents={contents}/>
        <span>"{contents.label} {words.report(session.game.board, event)}"</span>
      </p>
    }
  </div>
}
