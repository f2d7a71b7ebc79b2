// Hats, the supply that they're drawn from, and the row of heads that wear them.
import random

pub const seat_count = 5

// Seat 0 is the back of the line, and the higher seats are ahead of it. The screen counts from 1.
pub type Seat = Int where 0 <= it < seat_count

pub const seats: [Seat; seat_count] = [0, 1, 2, 3, 4]

pub type Color = red | blue | green

// An arrangement of hats: the color on each seat's head.
pub type Row = [Color; seat_count]

// The hats that a round is dealt from. Those that aren't dealt stay hidden in the box.
pub data Supply { red: u8, blue: u8, green: u8 = 0 } where Int(red) + blue + green >= seat_count

pub fn Supply.count(self, color: Color) -> Int {
  match color {
    :red => @red
    :blue => @blue
    :green => @green
  }
}

pub fn Supply.colors(self) -> List<Color> { Color.all.filter(color => @count(color) > 0) }

pub fn count_worn(row: Row, color: Color) -> Int { row.count(hat => hat == color) }

pub fn Supply.allows(self, row: Row) -> Bool {
  claim result == every color: Color { count_worn(row, color) <= @count(color) }

  count_worn(row, :red) <= @red
    and count_worn(row, :blue) <= @blue
    and count_worn(row, :green) <= @green
}

// Lists every row that could be dealt.
pub fn Supply.rows(self) -> List<Row> {
  claim every row: Row { result.has(row) == @allows(row) }

  every_row().filter(row => @allows(row))
}

// Counts in base 3, with a color for each digit.
fn every_row() -> List<Row> {
  claim every row: Row { result.has(row) } by { prove result[number_of(row)] == row }

  List.filled_by(243, n => [digit(n / 81), digit(n / 27), digit(n / 9), digit(n / 3), digit(n)])
}

fn digit(n: Int) -> Color { Color.all[n % 3] }

spec fn number_of(row: Row) -> Int {
  81 * Int(row[0]) + 27 * Int(row[1]) + 9 * Int(row[2]) + 3 * Int(row[3]) + Int(row[4])
}

// Draws five hats from the box. Each hat is as likely as any other, though each row is not.
pub fn Supply.deal(self, edit rng: random.Rng) -> Row {
  claim @allows(result)

  var box = List<Color>()
  box.grow_by(@red, :red)
  box.grow_by(@blue, :blue)
  box.grow_by(@green, :green)
  prove every color: Color { box.count_of(color) == @count(color) }
  rng.shuffle(edit box)
  prove every color: Color { box.count_of(color) == @count(color) }

  row: Row = [box[0], box[1], box[2], box[3], box[4]]
  prove every color: Color { count_worn(row, color) <= box.count_of(color) } by {
    prove count_worn(row, color) == box[..5].count_of(color)
  }

  row
}

// Counts the ways to draw this row from the box, telling hats of one color apart. A swap doesn't
// change that, so the row needn't be the one that was dealt.
pub fn Supply.ways_to_draw(self, row: Row) -> Int {
  var ways = 1
  for color in Color.all {
    for drawn in 0..count_worn(row, color) { ways *= @count(color) - drawn }
  }

  ways
}

// Two different seats, whose hats trade heads.
pub data Swap { rear: Seat, front: Seat } where rear < front

// Returns the seat whose hat ends up on `seat`, which is also where `seat`'s own hat goes.
pub fn Swap.partner(self, seat: Seat) -> Seat {
  if seat == @rear { @front } else if seat == @front { @rear } else { seat }
}

pub fn Swap.applied_to(self, row: Row) -> Row {
  claim every seat: Seat { result[seat] == row[@partner(seat)] }
  claim every color: Color { count_worn(result, color) == count_worn(row, color) }

  var swapped = row
  swapped.swap(@rear, @front)
  swapped
}
