// A slow model of who knows what, written from the spec's words. It shares only types with the
// program. Each world keeps a diary of all that each player has seen in it, and a player can't tell
// two worlds apart if their diaries match.
import ./hats { Color, Row, Supply }

// `draws` is how many ways there were to take its deal from the box.
data World { row: Row, draws: Int, diaries: List<List<Color>> }

fn World.look_ahead(edit self) {
  for seat in 0..5 { @diaries[seat].extend(@row[seat + 1..]) }
}

pub type Model {
  worlds: List<World>,
  real: World,
  watchers: [Set<Int>; 5],  // Who has seen each real hat. This travels with the hat.
}

fn new_world(row: Row, draws: Int) -> World {
  var world = World { row, draws, diaries: List.filled(5, List<Color>()) }
  world.look_ahead()
  world
}

// Adds each way to finish a deal from the hats that are left in the box.
fn add_deals(edit rows: Map<Row, Int>, drawn: [Color], box: [Color], draws: Int) {
  if drawn is [a, b, c, d, e] {
    rows[[a, b, c, d, e]] = draws
    return
  }

  for color in Color.all {
    at = box.find(color) else continue
    choices = box.count(hat => hat == color)
    add_deals(edit rows, drawn + [color], box[..at] + box[at + 1..], draws * choices)
  }
}

pub fn Model.new(supply: Supply, dealt: Row) -> Model {
  var box = List<Color>(), rows = Map<Row, Int>()
  box.grow_by(supply.red, :red)
  box.grow_by(supply.blue, :blue)
  box.grow_by(supply.green, :green)
  add_deals(edit rows, [], box, 1)
  var model = Model {
    worlds: rows.map((row, draws) => new_world(row, draws)),
    real: new_world(dealt, rows[dealt]),
    watchers: [Set(), Set(), Set(), Set(), Set()],
  }

  model.note_watchers()
  model
}

fn Model.note_watchers(edit self) {
  for seat in 0..5 {
    for behind in 0..seat { @watchers[seat].add(behind) }
  }
}

// The hats that the player has had ahead of them, or has seen held up, wherever they now are.
pub fn Model.hats_seen(self, player: Int) -> List<Color?> {
  List.filled_by(5, seat => if @watchers[seat].has(player) { some(@real.row[seat]) } else { none })
}

fn Model.colors_in(self, world: World, seat: Int) -> Set<Color> {
  alike = @worlds.filter(other => other.diaries[seat] == world.diaries[seat])
  Set.of(alike.map(other => other.row[seat]))
}

// Counts the worlds that look real to the seat's player, and give them this color.
pub fn Model.count_wearing(self, seat: Int, color: Color) -> Int {
  @worlds.count(world => world.diaries[seat] == @real.diaries[seat] and world.row[seat] == color)
}

// Of the draws that look real to the watcher, the percentage whose world passes the test. The test
// is given the world's place in the list.
fn Model.chance(self, watcher: Int, passes: fn(Int) -> Bool) -> Int {
  var passing = 0, total = 0
  for at, world in @worlds {
    if world.diaries[watcher] != @real.diaries[watcher] { continue }
    total += world.draws
    if passes(at) { passing += world.draws }
  }

  (whole, rest) = (100 * passing / total, 100 * passing % total)
  if 2 * rest >= total { whole + 1 } else { whole }
}

pub fn Model.chance_of_wearing(self, seat: Int, color: Color) -> Int {
  @chance(seat, at => @worlds[at].row[seat] == color)
}

// The watcher's chance, as they reckon it now, that the seat's player is certain in `later`. That
// has to be this model after any trade, so that its worlds are in the same places.
pub fn Model.chance_of_certainty(self, watcher: Int, later: Model, seat: Int) -> Int {
  @chance(watcher, at => later.colors_in(later.worlds[at], seat).size == 1)
}

pub fn Model.row(self) -> Row { @real.row }
pub fn Model.rows(self) -> Set<Row> { Set.of(@worlds.map(world => world.row)) }

// The colors that the seat's hat could be, for all that its wearer knows.
pub fn Model.colors(self, seat: Int) -> Set<Color> { @colors_in(@real, seat) }

// A computer player lets on whether it's certain.
pub fn Model.computer_speaks(edit self, seat: Int) {
  is_certain = @colors(seat).size == 1
  @worlds = @worlds.filter(world => (@colors_in(world, seat).size == 1) == is_certain)
}

// Keeps the worlds in which the player isn't certain, whether or not the real one is among them.
pub fn Model.suppose_unsure(edit self, seat: Int) {
  @worlds = @worlds.filter(world => @colors_in(world, seat).size > 1)
}

pub fn Model.count_certain(self, seat: Int) -> Int {
  @worlds.count(world => @colors_in(world, seat).size == 1)
}

pub fn Model.hold_up(edit self, seat: Int) {
  color = @real.row[seat]
  @worlds.retain(world => world.row[seat] == color)
  @watchers[seat].extend([0, 1, 2, 3, 4])
}

pub fn Model.trade(edit self, a: Int, b: Int) {
  for edit world in @worlds {
    world.row.swap(a, b)
    world.look_ahead()
  }

  @real.row.swap(a, b)
  @real.look_ahead()
  @watchers.swap(a, b)
  @note_watchers()
}
