// Where each bag and marker is drawn on the map, so that none of them hides another.
import ./atlas { Point, facing }
import ./board { Board }
import ./measures { marker_height, marker_width, sack_height, sack_offset, sack_width, small_scale }
import ./moves { Job }
import ./railway { Station, across_from }

// How far along its road a cart or its marker may be shown. It's the first of these that's clear.
const cart_shares: List<F64> = [0.3, 0.35, 0.4, 0.45, 0.5, 0.55, 0.6, 0.65, 0.7, 0.75]
const marker_shares: List<F64> = [0.4, 0.45, 0.5, 0.55, 0.6, 0.65]

// A rectangle on the map.
pub data Patch { left: Int, top: Int, width: Int, height: Int }

fn Patch.around(middle: Point, width: F64, height: F64) -> Patch {
  Patch {
    left: whole(middle.x - width / 2.0),
    top: whole(middle.y - height / 2.0),
    width: whole(width),
    height: whole(height),
  }
}

fn whole(length: F64) -> Int { length.round().to_int() else panic("the map is small") }

pub fn Patch.middle(self) -> Point {
  Point { x: F64(@left) + F64(@width) / 2.0, y: F64(@top) + F64(@height) / 2.0 }
}

fn Patch.is_clear_of(self, other: Patch) -> Bool {
  @left + @width <= other.left
    or other.left + other.width <= @left
    or @top + @height <= other.top
    or other.top + other.height <= @top
}

fn Patch.is_on_map(self) -> Bool {
  0 <= @left <= atlas.width - @width and 0 <= @top <= atlas.height - @height
}

type Thing = bag(Int) | marker(Job)

pub type Layout { patches: Map<Thing, Patch> = Map() }
  // Everything is on the map, and nothing lies on anything else.
  claim every thing, patch in @patches {
    patch.is_on_map()
      and every other, taken in @patches { thing == other or patch.is_clear_of(taken) }
  }

pub fn Layout.new(board: Board) -> Layout {
  claim every id, bag in board.bags {
    if bag.mail.posted <= board.now { result.patches.has(:bag(id)) }
  }

  var layout = Layout {}
  order = board.ids().sorted_by(id => precedence(board, id))
  for done, id in order {
    invariant every placed in order[..done] {
      if board.bags[placed].mail.posted <= board.now { layout.patches.has(:bag(placed)) }
    }

    wishes = wishes_of(board, id)
    if wishes.is_empty() { continue }
    layout.add(
      :bag(id),
      wishes,
      if board.bags[id].is_on_road(board.now) { signs(board) } else { [] },
    )
  }

  layout
}

// The same, with a marker for each of the jobs, of a bag that's at this station. No bag is moved.
pub fn Layout.with_markers(self, board: Board, at: Station, jobs: [Job]) -> Layout {
  claim every job in jobs { result.patches.has(:marker(job)) }
  claim every id: Int { result.patches.get(:bag(id)) == @patches.get(:bag(id)) }

  var layout = copy self
  for job in jobs {
    wishes =
      marker_spots(board, at, job).map(spot => Patch.around(spot, marker_width, marker_height))
    layout.add(:marker(job), wishes, signs(board))
  }

  layout
}

pub fn Layout.marker(self, job: Job) -> Point { @patches[:marker(job)].middle() }

// Where the job's marker belongs, best first.
fn marker_spots(board: Board, at: Station, job: Job) -> List<Point> {
  match job {
    :hang(heading) => {
      x = facing(heading) * measures.hang_marker_x(board.hanging(at, heading).size)
      [atlas.spot(at).moved(x, measures.hang_marker_y)]
    }
    :net(station) => [atlas.spot(station).moved(measures.net_marker_x, measures.nameboard_y)]
    :cart => {
      // The road's northern end is clear of the hooks.
      other = across_from(at) else panic("a cart needs a road")
      (north, south) = if atlas.spot(at).y < atlas.spot(other).y {
        (at, other)
      } else {
        (other, at)
      }

      marker_shares.map(share => atlas.on_road(north, south, share))
    }
  }
}

// The bags that have the least freedom to move are placed first.
fn precedence(board: Board, id: Int) -> Int {
  match board.bags[id].place {
    :train(_, _) => 0
    :shelf(_, _) => 1
    :hook(_, _, _, _) => 2
    :cart(_, ready) => if ready <= board.now { 3 } else { 4 }
  }
}

// Takes the first wish that's free, or else the free patch that's nearest to the middle one.
fn Layout.add(edit self, thing: Thing, wishes: [Patch], avoided: [Patch]) {
  taken = @patches.values() + avoided
  @patches[thing] = wishes.first_where(wish => is_free(wish, taken))
    else nearest_free(wishes[wishes.size / 2], taken)
}

fn is_free(patch: Patch, taken: [Patch]) -> Bool {
  patch.is_on_map() and taken.all(other => patch.is_clear_of(other))
}

// In each direction, that's either level with the wish, or up against something.
fn nearest_free(wish: Patch, taken: [Patch]) -> Patch {
  lefts = [wish.left, 0, atlas.width - wish.width]
    + taken.flat_map(other => [other.left - wish.width, other.left + other.width])
  tops = [wish.top, 0, atlas.height - wish.height]
    + taken.flat_map(other => [other.top - wish.height, other.top + other.height])
  lefts
      .flat_map(left => tops.map(top => Patch { ..wish, left, top }))
      .filter(patch => is_free(patch, taken))
      .min_by(patch => (patch.left - wish.left).pow(2) + (patch.top - wish.top).pow(2))
    else panic("the map has room for everything")
}

// The stations' names, and the nets with their letters.
fn signs(board: Board) -> List<Patch> {
  Station.all.flat_map(station => {
    (spot, nets) = (atlas.spot(station), board.awaited(station).size)
    if nets == 0 { [name_at(spot)] } else { [name_at(spot), nets_at(spot, nets)] }
  })
}

fn name_at(spot: Point) -> Patch {
  Patch.around(
    spot.moved(0.0, measures.nameboard_y),
    measures.name_width,
    measures.nameboard_height,
  )
}

fn nets_at(spot: Point, count: Int) -> Patch {
  top = measures.net_rim_y - measures.net_letter_height
  height = measures.net_letter_height + measures.net_depth
  Patch.around(spot.moved(0.0, top + height / 2.0), F64(count) * measures.net_width, height)
}

// Where the bag belongs, best first. One that isn't posted yet has no place on the map.
fn wishes_of(board: Board, id: Int) -> List<Patch> {
  bag = board.bags[id]
  match bag.place {
    :train(_, _) => [sack(travelling(board, id, 0.0) else panic("it's on a train"))]
    :shelf(at, _) => {
      ids = board.shelved(at)
      x = F64(rank(ids, id)) * sack_width * small_scale
      [sack(shelf_origin(at, ids.size).moved(x, 0.0), scale: small_scale)]
    }
    :hook(at, heading, _, _) => {
      x = facing(heading) * measures.hung_x(rank(board.hanging(at, heading), id))
      [sack(atlas.spot(at).moved(x, measures.hung_y))]
    }
    :cart(at, ready) if ready <= board.now => {
      ids = board.waiting(at)
      (load, place) = (Load(ids.size), rank(ids, id))
      x = F64(place % load.columns) * sack_width * load.scale
      y = F64(load.rows - 1 - place / load.columns) * sack_height * load.scale
      [sack(atlas.yard(at).moved(x, y), scale: load.scale)]
    }
    :cart(to, _) if bag.is_on_road(board.now) =>
      cart_shares.map(share => sack(on_road_to(to, share)))
    :cart(_, _) => []
  }
}

fn rank(ids: [Int], id: Int) -> Int { ids.find(id) else panic("a bag is among those in its place") }

fn sack(origin: Point, scale: F64 = 1.0) -> Patch {
  Patch.around(origin.moved(0.0, -sack_offset * scale), sack_width * scale, sack_height * scale)
}

// Where the first bag on the station's shelf goes.
pub fn shelf_origin(station: Station, count: Int) -> Point {
  atlas.spot(station).moved(-F64(count - 1) * sack_width * small_scale / 2.0, 42.0)
}

// A yard is three bags wide. More than that are stacked, and a tall load is drawn smaller.
pub data Load { columns: Int, rows: Int, scale: F64 }

pub fn Load.new(count: Int) -> Load {
  (columns, scale) = if count <= 6 { (3, 1.0) } else { (4, small_scale) }
  Load { columns: min(count, columns), rows: count.ceil_div(columns), scale }
}

fn on_road_to(to: Station, share: F64) -> Point {
  atlas.on_road(across_from(to) else panic("a cart needs a road"), to, share).moved(0.0, -12.0)
}

// Where a bag that's on a train or a road has got to, when this share of the tick has gone.
fn travelling(board: Board, id: Int, share: F64) -> Point? {
  bag = board.bags[id]
  match bag.place {
    :train(train, _) => atlas.in_van(train, rank(board.aboard(train), id), F64(board.now) + share)
    :cart(to, _) if bag.is_on_road(board.now) => {
      start = cart_shares[0]
      on_road_to(to, start + share * (1.0 - start))
    }
    else => none
  }
}

// The transform that draws the bag, or none if it isn't on the map. One that's travelling starts
// from its patch, and is back on its way by the end of the tick.
pub fn Layout.placement(self, board: Board, id: Int, time: F64) -> Text? {
  patch = try @patches.get(:bag(id))
  (scale, share) = (F64(patch.width) / sack_width, time - F64(board.now))
  var at = patch.middle().moved(0.0, sack_offset * scale)
  if (travelling(board, id, 0.0), travelling(board, id, share)) is (some(start), some(reached)) {
    at = reached.moved((at.x - start.x) * (1.0 - share), (at.y - start.y) * (1.0 - share))
  }

  "translate({at.text()}) scale({scale.to_fixed(3)})"
}
