// Paints a corner of a large picture, which is kept in Wasm.

import site
import local/tilegrid { Area }
import /wasm/picture { Color, Picture }

// Without this line the grid would run as JavaScript, where its budget doesn't hold.
const config = site.Config { wasm: ["wasm/picture"] }

const paper = Color { red: 255, green: 255, blue: 255, alpha: 255 }
const ink = Color { red: 32, green: 78, blue: 160, alpha: 255 }
const side = 8  // Of the corner that's shown.

type Command = dab(Int, Int) | undo | redo | mark | restore | start_over

var commands: List<Command> = []
var corner: List<Color> = []
var undo_count = 0
var is_refused = false

fn new_picture() -> Picture {
  Picture(Area(0, 0, 1024, 1024), paper, budget: 256 << 20, seed: Random.bytes(8).load_le64(0))
}

// A var can't hold a handle, so this task owns the picture, and handlers leave commands for it.
task keep_picture {
  var picture = new_picture()
  var mark = picture.mark()
  loop {
    @corner = picture.colors(Area(0, 0, side, side))
    @undo_count = picture.undo_count()
    await until not @commands.is_empty()
    for command in @commands.take() {
      @is_refused = false
      match command {
        :dab(x, y) => picture.set(x, y, ink)
        :undo => picture.undo()
        :redo => picture.redo()
        :mark => mark = picture.mark()
        :restore => picture.restore(mark) catch _ { @is_refused = true }
        :start_over => picture = new_picture()
      }

      picture.end_stroke()
    }
  }
}

view Page() {
  <main>
    <div class="tools">
      <button on.click={@commands.push(:undo)}>"Undo"</button>
      <button on.click={@commands.push(:redo)}>"Redo"</button>
      <button on.click={@commands.push(:mark)}>"Mark"</button>
      <button on.click={@commands.push(:restore)}>"Restore the mark"</button>
      <button on.click={@commands.push(:start_over)}>"New picture"</button>
    </div>
    <p role="status">"Steps to undo: {@undo_count}"</p>
    if @is_refused {
      <p role="alert">"The mark isn't in this picture's history."</p>
    }
    <div class="cells">
      for at, color in @corner key at {
        (x, y) = (at % side, at / side)
        <button aria-label="Cell {x}, {y}" on.click={@commands.push(:dab(x, y))}>
          <svg viewBox="0 0 1 1">
            <rect width="1" height="1" fill="rgb({color.red} {color.green} {color.blue})"/>
          </svg>
        </button>
      }
    </div>
  </main>
}
