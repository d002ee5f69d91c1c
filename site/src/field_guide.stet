// A picture of each kind of band, and how to tell it from the others.
import ./canvas { Canvas, Surface }
import ./core { drill }
import ./ice { Ice }
import ./ice_picture { Tray, paint_bubbles, paint_ice }
import ./lens { Lens }
import ./sites { Label }
import ./specks

// The pictures are cut from this core, and zoomed to leave out the neighboring bands.
const specimen = Label { site: :farthest, number: 51 }

table Band | title: Str           | is_winter: Bool | depth: Int | zoom: F64 {
  winter   | "A winter"           | true            | 121        | 1.0
  faint    | "A faint winter"     | true            | 764        | 1.7
  melt     | "A summer melt"      | false           | 824        | 2.0
  bubbles  | "A train of bubbles" | false           | 393        | 1.6
}

table advice(band: Band) -> Str {
  :winter  => "A cloud of dust, soft on both sides, that crosses the whole core."
  :faint   => "Some leave little dust, or little snow. Look twice at a wide gap, and magnify."
  :melt    => "A crust with one sharp, crooked edge, which fades out before it gets across."
  :bubbles => "A haze from afar, which breaks up into specks when it's magnified."
}

live specimen_ice = Ice(drill(specimen))
live specimen_bubbles = specks.bubbles(@specimen_ice)

pub view FieldGuide() {
  <section class="guide" aria-label="Field guide">
    for band in Band.all {
      <article>
        <Canvas role="img" aria-label={band.title} scene={band} on.paint={paint(value, band)}/>
        <div>
          if band.is_winter {
            <small class="found">"Mark it"</small>
          } else {
            <small class="extra">"Skip it"</small>
          }
          <h2>{band.title}</h2>
          <p class="muted">{advice(band)}</p>
        </div>
      </article>
    }
  </section>
}

fn paint(surface: Surface, band: Band) {
  lens = Lens(@specimen_ice.core.length(), surface.width).zoomed(band.zoom, 0.0)
  tray = Tray { lens: lens.centered_on(F64(band.depth)), top: 0.0, bottom: surface.height }
  paint_ice(surface, tray, @specimen_ice)
  paint_bubbles(surface, tray, @specimen_bubbles, sharpness: 1.0)
}
