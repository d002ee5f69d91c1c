import browser
import ./canvas { Canvas, Surface }
import ./desk
import ./ice_picture { Tray, paint_ash, paint_bubbles, paint_ice }
import ./lens { Lens }
import ./specks

fn paint(surface: Surface) {
  lens = Lens.whole(desk.core.length(), surface.width)
  tray = Tray { lens, top: 40.0, bottom: surface.height - 40.0 }
  paint_ice(surface, tray, desk.ice)
  paint_bubbles(surface, tray, specks.bubbles(desk.ice))
  paint_ash(surface, tray, specks.ash(desk.ice))
}

view Page() {
  <main class="lab dark">
    <h1>"Count the Winters"</h1>
    <Canvas id="ice" role="img" aria-label="Ice core" scene={desk.label} on.paint={paint(value)}/>
  </main>
}
