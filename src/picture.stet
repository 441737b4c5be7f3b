// Draws a nest in plain ASCII, as a picture and as a table of its pairs.
import ./tangle { Crossing, Loop, Ring, Tangle, hoop }

// O is the hoop. There's no I, which would look like a strand.
const letters = "OABCDEFGHJK"

pub fn letter(strand: Loop) -> Str { letters[strand..strand + 1] }

pub fn loop_named(word: Str) -> Loop? {
  if word.size == 1 { letters.find(word[0].upper_ascii()) } else { none }
}

// Players count crossings from 1.
pub fn crossing_number(index: Size) -> Int { index + 1 }

// A grid point takes this many characters, which leaves room for a crossing's number.
const cell_width = 4
const cell_height = 2
const branch_height = 2
const margin = 2

fn x_of(column: Int) -> Int { margin + column * cell_width }

fn y_of(row: Int) -> Int { branch_height + row * cell_height }

type Canvas { rows: List<List<u8>> = [] }

fn Canvas.write(edit self, x: Int, y: Int, text: Str) {
  @rows.grow_to(y + 1, [])
  @rows[y].grow_to(x + text.size, ' ')
  for i, byte in text.bytes { @rows[y][x + i] = byte }
}

// Draws the loops for which `is_shown` is true, and puts brackets on the corners of those in `own`.
pub fn draw(nest: Tangle, own: [Loop], is_shown: fn(Loop) -> Bool) -> Text {
  var canvas = Canvas {}
  canvas.draw_branch(nest.rings[hoop])
  for strand, ring in nest.rings {
    if is_shown(strand) { canvas.draw_ring(strand, ring, own.has(strand)) }
  }

  for index, crossing in nest.crossings {
    if is_shown(crossing.across) and is_shown(crossing.down) {
      canvas.draw_crossing(index, crossing)
    }
  }

  canvas.rows.map(row => row.utf8_lossy()).join("\n")
}

fn level_stroke(strand: Loop) -> Str {
  if strand == hoop { "=" } else { "-" }
}

fn upright_stroke(strand: Loop) -> Str {
  if strand == hoop { "#" } else { "|" }
}

fn Canvas.draw_branch(edit self, hoop_ring: Ring) {
  left = x_of(hoop_ring.left)
  right = x_of(hoop_ring.right)
  @write(0, 0, "~".repeat(left + right + 1))
  for y in 1..y_of(hoop_ring.top) { @write((left + right) / 2, y, upright_stroke(hoop)) }
}

fn Canvas.draw_ring(edit self, strand: Loop, ring: Ring, is_own: Bool) {
  (left, right) = (x_of(ring.left), x_of(ring.right))
  (top, bottom) = (y_of(ring.top), y_of(ring.bottom))
  for y in [top, bottom] { @write(left, y, level_stroke(strand).repeat(right - left)) }
  for x in [left, right] {
    for y in top..bottom { @write(x, y, upright_stroke(strand)) }
    for y in [top, bottom] {
      if is_own { @write(x - 1, y, "[{letter(strand)}]") } else { @write(x, y, letter(strand)) }
    }
  }
}

// An undecided crossing shows its number. At any other, the strand on top is unbroken.
fn Canvas.draw_crossing(edit self, index: Size, crossing: Crossing) {
  (x, y) = (x_of(crossing.column), y_of(crossing.row))
  match crossing.top {
    none => @write(x, y, "{crossing_number(index)}")
    some(top) if top == crossing.across => @write(x, y, level_stroke(top))
    some(top) => @write(x - 1, y, " {upright_stroke(top)} ")
  }
}

// Lists each two loops that cross, with whether they hold and what their crossings count.
pub fn pair_table(nest: Tangle) -> Text {
  var lines: List<Text> = [
    "Pair  So far              Crossings: who's on top, and what that counts",
  ]
  for (a, b) in nest.pairs() {
    cells = nest.meetings(a, b).map(index => crossing_cell(nest, index).pad_end(12))
    line = "{letter(a)}-{letter(b)}   {outlook(nest, a, b).pad_end(20)}{cells.join("")}"
    lines.push(line.trim_end())
  }

  lines.join("\n")
}

fn crossing_cell(nest: Tangle, index: Size) -> Text {
  crossing = nest.crossings[index]
  choices = if crossing.top is some(top) {
    counted(crossing, top)
  } else {
    "{counted(crossing, crossing.across)}/{counted(crossing, crossing.down)}"
  }

  "{crossing_number(index)}".pad_start(2) + ": {choices}"
}

// Such as "A+", if the crossing counts +1 with A on top.
fn counted(crossing: Crossing, top: Loop) -> Text {
  "{letter(top)}{if crossing.sign_with(top) > 0 { "+" } else { "-" }}"
}

// Whether two loops hold, or what would make them.
pub fn outlook(nest: Tangle, a: Loop, b: Loop) -> Text {
  match nest.meetings(a, b).filter(index => nest.crossings[index].top is none) {
    [] => if nest.holds(a, b) { "HOLDS (link {nest.linking_number(a, b)})" } else { "slips" }
    [last] => {
      so_far = nest.signed_count(a, b)
      match [a, b].filter(top => so_far + nest.crossings[last].sign_with(top) != 0) {
        [top] => "holds if {letter(top)} tops {crossing_number(last)}"
        else => "holds either way"
      }
    }
    else => "open"
  }
}
