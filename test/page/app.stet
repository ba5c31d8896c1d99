// Takes the example's Picture through large jobs. test/page.py puts this in place of the example's
// own site/src/app.stet, and keeps that one's settings.

import site
import local/tilegrid { Area }
import /wasm/picture { Color, Picture }

const side = 1024

var lines: List<Text> = []

fn color(n: Int) -> Color {
  Color { red: u8.wrap(n), green: u8.wrap(n >> 8), blue: 0, alpha: 255 }
}

fn blank(budget: Size = 256 << 20) -> Picture {
  Picture(Area(0, 0, side, side), color(0), budget, seed: Random.bytes(8).load_le64(0))
}

fn show_cell(picture: Picture, x: Int, y: Int) {
  cell = picture.colors(Area(x, y, 1, 1))[0]
  @lines.push("({x}, {y}) has red {cell.red} and green {cell.green}")
}

fn paint_diagonals(edit picture: Picture, first: Int) {
  for y in 0..side {
    picture.paint(Area(0, y, side, 1), List.filled_by(side, x => color(first + x + y)))
  }

  picture.end_stroke()
}

fn make_dabs() {
  var picture = blank()
  for n in 1..=20_000 {
    picture.set(n % side, n / side, color(n))
    picture.end_stroke()
  }

  @lines.push("{picture.undo_count()} steps to undo")
  show_cell(picture, 544, 19)
  picture.undo()
  show_cell(picture, 544, 19)
  show_cell(picture, 543, 19)
}

fn set_cells() {
  var picture = blank()
  paint_diagonals(edit picture, 1)
  for y in 0..side {
    for x in 0..side { picture.set(x, y, color(x + y)) }
  }

  show_cell(picture, 1023, 1023)
  var other = blank()
  other.set(0, 0, color(1))
  other.end_stroke()
  picture.restore(other.mark()) catch _ { @lines.push("refused") }
}

// Each of these steps takes 4 MiB.
fn paint_pictures() {
  var picture = blank(64 << 20)
  for n in 1..=30 { paint_diagonals(edit picture, n) }
  @lines.push("{picture.undo_count()} steps to undo")
}

view Page() {
  <main>
    <button on.click={make_dabs()}>"Make dabs"</button>
    <button on.click={set_cells()}>"Set cells"</button>
    <button on.click={paint_pictures()}>"Paint pictures"</button>
    for at, line in @lines key at {
      <p>{line}</p>
    }
  </main>
}
