// A pattern as it would come off the loom, repeated to fill a box.
import icons { Icon }
import ../../share/cloth { Cloth }
import ../../share/design { Dye }
import ./floats { floats_in }

// Each crossing is ten units square. The crosswise yarn is drawn whole, and the floats go over it.
pub view Swatch(cloth: Cloth, dye: Dye, threads: Int = 32, rows: Int = 20) {
  live across = List.filled_by(rows, row => "M0 {row * 10 + 5}h{threads * 10}").join("")
  live along = floats_in(cloth, threads, rows)
    .map(float => "M{float.thread * 10 + 5} {float.first_row * 10 + 3}V{float.last_row * 10 + 7}")
    .join("")

  <svg
    class="swatch dye-{dye.name}"
    viewBox="0 0 {threads * 10} {rows * 10}"
    preserveAspectRatio="xMidYMid slice"
    aria-hidden="true"
  >
    <path class="across" d={@across}/>
    <path class="along" d={@along}/>
    <path class="sheen" d={@along}/>
  </svg>
}

// This takes the place of a swatch whose grid is hidden.
pub view Covered() { <div class="covered"><Icon name={icons.eye_off}/></div> }
