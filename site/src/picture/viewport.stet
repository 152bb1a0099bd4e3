// The frame in which the cutaway is zoomed, which follows the keyboard's focus.
import page
import extra/zoomable { Zoom, Zoomable }

var zoom = Zoom()

pub view Viewport(children: view()) {
  <Zoomable label="The inn" most={4.0} zoom={edit @zoom}>children()</Zoomable>
}

// Centers the element that has just taken the focus, at the same zoom.
pub fn follow_focus(id: Str) {
  if @zoom.scale == 1.0 { return }

  // A mouse or a finger gives it the focus too, but only the keyboard's is visible.
  focused = page.rect("#{id}:focus-visible") else return
  picture = page.rect(".cutaway") else panic("what has the focus is in the cutaway")
  x = (focused.x + focused.width / 2.0 - picture.x) / picture.width
  y = (focused.y + focused.height / 2.0 - picture.y) / picture.height

  // Any nearer to an edge than this, and the picture wouldn't fill its frame.
  margin = 0.5 / @zoom.scale
  @zoom =
    Zoom(scale: @zoom.scale, x: x.clamp(margin, 1.0 - margin), y: y.clamp(margin, 1.0 - margin))

  // In a short window, the browser has scrolled to where the element was.
  Window.scroll_into_view(id)
}
