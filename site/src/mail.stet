// What the two postmasters have to deliver, and the places where a bag can be.
import ./railway { Heading, Station, Train }

pub type Side = red | blue

pub fn Side.other(self) -> Side {
  if self == :red { :blue } else { :red }
}

pub table Rate | label: Str | points: Int {
  urgent       | "Urgent"   | 6
  letters      | "Letters"  | 3
  parcel       | "Parcel"   | 1
}

// No two labels share an initial, since that's what marks a bag in the drawings.
pub table Contents | label: Str     | owner: Side | rate: Rate {
  antitoxin        | "Antitoxin"    | :red        | :urgent
  banknotes        | "Banknotes"    | :red        | :urgent
  contracts        | "Contracts"    | :red        | :letters
  dispatches       | "Dispatches"   | :red        | :letters
  exam_papers      | "Exam papers"  | :red        | :letters
  fruitcake        | "Fruitcake"    | :red        | :parcel
  gumboots         | "Gumboots"     | :red        | :parcel
  hatbox           | "Hatbox"       | :red        | :parcel
  serum            | "Serum"        | :blue       | :urgent
  wages            | "Wages"        | :blue       | :urgent
  love_letters     | "Love letters" | :blue       | :letters
  newspapers       | "Newspapers"   | :blue       | :letters
  postcards        | "Postcards"    | :blue       | :letters
  kippers          | "Kippers"      | :blue       | :parcel
  rhubarb          | "Rhubarb"      | :blue       | :parcel
  teapot           | "Teapot"       | :blue       | :parcel
}

pub fn Contents.initial(self) -> Text { @label.first_bytes(1) }

expect Set.of(Contents.all.map(contents => contents.initial())).size == Contents.all.size

// A bag's label. Its cart gets to `from` at `posted`, and it scores if it reaches `to` by `due`.
pub data Mail { contents: Contents, from: Station, to: Station, posted: Int, due: Int }

// `net` is the station where the bag will be dropped. A net tips its catch on to a cart, or on to
// the shelf if that's the bag's destination. A cart is still on its way until it's `ready`.
pub type Place =
  | cart(at: Station, ready: Int)
  | hook(at: Station, heading: Heading, net: Station, since: Int)
  | train(train: Train, net: Station)
  | shelf(at: Station, since: Int)

pub data Bag { mail: Mail, place: Place }

pub fn Bag.owner(self) -> Side { @mail.contents.owner }

pub fn Bag.is_aboard(self, train: Train) -> Bool {
  @place is :train(carrier, _) and carrier == train
}

pub fn Bag.is_delivered(self) -> Bool {
  @place is :shelf(at, since) and at == @mail.to and since <= @mail.due
}

pub fn Bag.points(self) -> Int {
  // A bag scores just when it was shelved at its destination, no later than it was due.
  claim (result > 0) == (@place is :shelf(at, since) and at == @mail.to and since <= @mail.due)
  claim result == 0 or result == @mail.contents.rate.points

  if @is_delivered() { @mail.contents.rate.points } else { 0 }
}

// The station where its postmaster can lay hands on the bag, to hang it or cart it.
pub fn Bag.in_hand_at(self, now: Int) -> Station? {
  match @place {
    :cart(at, ready) if ready <= now => at
    :hook(at, _, _, _) => at
    else => none
  }
}

pub fn Bag.net(self) -> Station? {
  match @place {
    :hook(_, _, net, _) | :train(_, net) => net
    else => none
  }
}

// The station that the bag is at, is being carted to, or last passed on its train.
pub fn Bag.last_seen_at(self, now: Int) -> Station {
  match @place {
    :cart(at, _) | :hook(at, _, _, _) | :shelf(at, _) => at
    :train(train, _) => train.last_passed(now) else panic("a train with a bag has passed a hook")
  }
}

// Whether it's being carted between two lines. Before it's posted, its cart comes from the village.
pub fn Bag.is_on_road(self, now: Int) -> Bool {
  @place is :cart(_, ready) and @mail.posted <= now < ready
}
