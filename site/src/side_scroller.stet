// A frame for a grid that may be wider than the window. A phone draws no scrollbar, so the frame
// says when there's more. It does so at both ends, since the grid may be taller than the window
// too.
import icons { Icon }

pub view SideScroller(children: view(), ...div) {
  <div class="frame" ...><div class="content"><Cue/>children()<Cue/></div></div>
}

view Cue() {
  <div class="cue" aria-hidden="true">
    <span>"Scroll sideways to see the rest"<Icon name={icons.move_horizontal}/></span>
  </div>
}
