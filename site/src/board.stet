// Where every bag is at one moment. Only this file can move a bag.
import ./mail { Bag, Mail, Place, Side }
import ./moves { Job, Move, all_jobs, place_after }
import ./railway { Train }

pub type Board {
  pub readonly trains: List<Train>,
  pub readonly bags: List<Bag>,
  pub readonly now: Int,
}
  // A bag has just one place, by its type, and that place is a real one.
  claim every bag in @bags { is_real_place(bag, @now) }
  // No train ever holds more than it has room for.
  claim every train: Train { @bags.count(bag => bag.is_aboard(train)) <= train.room }

// A shelf is the bag's own destination, a train is out on the line, and a net is still ahead.
pub spec fn is_real_place(bag: Bag, now: Int) -> Bool {
  match bag.place {
    :cart(_, _) => true
    :hook(at, heading, net, _) => net.is_beyond(at, heading)
    :train(train, net) => train.starts <= now and train.passes(net) is some(drop) and now < drop
    :shelf(at, since) => at == bag.mail.to and since <= now
  }
}

pub fn Board.new(take trains: List<Train>, post: [Mail]) -> Board {
  bags = post.map(mail => Bag { mail, place: :cart(mail.from, mail.posted) })
  Board { trains, bags, now: 0 }
}

pub fn Board.score(self, side: Side) -> Int {
  @bags.sum(bag => if bag.owner() == side { bag.points() } else { 0 })
}

pub fn Board.bags_of(self, side: Side) -> List<Int> {
  List.filled_by(@bags.size, id => Int(id)).filter(id => @bags[id].owner() == side)
}

pub fn Board.jobs_for(self, id: Int) -> List<Job> {
  all_jobs.filter(job => place_after(@bags[id], job, @now) is not none)
}

// Returns false, and changes nothing, if the move isn't allowed.
pub fn Board.apply(edit self, side: Side, move: Move) -> Bool {
  claim @trains == old @trains and @now == old @now and @bags.size == old @bags.size

  // Only the bag that was named is touched, and only by its owner.
  claim every id, was in old @bags {
    if result and move is :work(named, job) and named == id {
      was.owner() == side
        and @bags[id].mail == was.mail
        and place_after(was, job, @now) == @bags[id].place
    } else {
      @bags[id] == was
    }
  }

  :work(id, job) = move else return true
  bag = @bags.get(id) else return false
  if bag.owner() != side { return false }
  place = place_after(bag, job, @now) else return false
  @bags[id].place = place
  true
}
