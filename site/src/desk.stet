// The postmaster's desk, which lists the bags and offers the next job for each.
import widgets/tabs
import ./advice
import ./journey { Journey }
import ./mail { Side }
import ./plan_bar { PlanBar }
import ./plan_sheet { PlanSheet }
import ./rows { Row }
import ./sack { SackIcon }
import ./session
import ./sides
import ./waybill { JobButton, Waybill }
import ./words

type Drawer = bags(Side) | plan

const drawers: List<Drawer> = [:bags(:red), :bags(:blue), :plan]

pub view Desk() {
  live board = session.game.board
  live mover = session.game.mover()
  live side = session.selection.bag.map(id => @board.bags[id].owner()) else @mover

  <section class="desk sheet" aria-label="Desk" tabindex="-1">
    <header class="of-{@mover.name}">
      <h2>"{sides.whose(@mover)} turn"</h2>
      <button class="ghost" disabled={session.game.moves.is_empty()} on.click={session.take_back()}>
        "Take back"
      </button>
      <button on.click={session.play(:wait)}>"Wait"</button>
    </header>
    <PlanBar/>
    <tabs.Tabs
      id="sides"
      aria-label="Bags or plan"
      items={drawers}
      selected={if session.selection.shows_plan { Drawer.plan } else { Drawer.bags(@side) }}
      on.select={
        if value is :bags(owner) {
          session.selection.look_at(owner)
        } else {
          session.selection.look_at_plan()
        }
      }
    >
      view label(drawer) {
        if drawer is :bags(owner) { "{sides.whose(owner)} bags" } else { "Day plan" }
      }
    </tabs.Tabs>
    <tabs.Panel id="sides" class="of-{@side.name}">
      if session.selection.shows_plan { <PlanSheet/> } else { <Bags side={@side}/> }
    </tabs.Panel>
  </section>
}

view Bags(side: Side) {
  live board = session.game.board
  live ids = @board.bags_of(side).sorted_by(id => @board.bags[id].mail.posted)
  live to_come = @ids.filter(id => @board.bags[id].mail.posted > @board.now)
  live in_hand = @ids.filter(id => session.game.is_open(id) and not @to_come.has(id))

  <ul class="bags">
    for id in @in_hand { <BagRow id={id}/> }
    if @in_hand.is_empty() { <li class="quiet">"There's no mail in hand."</li> }
  </ul>
  <div class="trays">
    <Tray label="To come" ids={@to_come}/>
    <Tray label="Finished" ids={@ids.filter(id => not session.game.is_open(id))}/>
  </div>
  if session.selection.bag is some(id) { <Waybill id={id}/> }
}

view BagRow(id: Int) {
  live bag = session.game.board.bags[id]
  live contents = @bag.mail.contents

  <li class.chosen={session.selection.bag == id} data-bag={@contents.name}>
    <button
      class="plain about"
      aria-pressed={session.selection.bag == id}
      on.click={session.selection.select(id)}
    >
      <SackIcon contents={@contents}/>
      <span>
        <span class="errand"><b>{@contents.label}</b>" {words.errand(@bag.mail)}"</span>
        <small>
          "{words.points(@contents.rate.points)} · {words.whereabouts(@bag, session.game.board.now)}"
        </small>
        if session.plan.standings.get(id) is some(standing) {
          <small class="standing" class.left-out={standing is not :booked(_)}>
            {words.standing(standing)}
            if session.plan.is_bound(id) { ", as picked" }
          </small>
        }
      </span>
    </button>
    if advice.by_bag[id].chosen is some(journey) { <NextStep id={id} journey={journey}/> }
  </li>
}

view NextStep(id: Int, journey: Journey) {
  live row = Row(session.game, session.outlook, id, journey, () => session.unaided.arrival(id))

  <div class="next">
    match @row.step {
      :offer(job) => <JobButton id={id} job={job} class="advised"/>
      :upcoming(chore) => <span>{words.order(chore.job, chore.at)}</span>
      :all_set => <span>"All set"</span>
      :train_full => <span>"Train full"</span>
      :not_set_yet => <span>"Not set yet"</span>
    }
    if @row.timing is some(timing) {
      <small class.pressing={@row.is_pressing}>{words.timing(timing)}</small>
    }
  </div>
  for index, note in @row.notes key index {
    <p class="note">{words.note(session.game.board, note)}</p>
  }
}

pub view Tray(label: Str, ids: [Int]) {
  if ids.is_empty() { return }
  <div class="tray" role="group" aria-label={label}>
    <span>{label}</span>
    for id in ids {
      bag = session.game.board.bags[id]
      <button
        class="plain"
        class.lost={session.game.is_lost(id)}
        aria-label={bag.mail.contents.label}
        aria-pressed={session.selection.bag == id}
        data-tip="{bag.mail.contents.label} {words.errand(bag.mail)}"
        on.click={session.selection.select(id)}
      >
        <SackIcon contents={bag.mail.contents}/>
      </button>
    }
  </div>
}
