// Draws one crystal or drop with its ray.
import ../guide/words
import ../light/ray { Ray }
import ../light/spectrum { Color, Wavelength }
import ../scene/camera { Point }
import ../scene/diagram { Angle, Diagram, Facet, clearest_angle, height, radius, width }

// A pure blue is lost against a card's blue, so there the ray has this much white in it, of 255.
const white_on_card = 135.0

fn ink_for(wavelength: Wavelength, white: F64) -> Color {
  color = spectrum.hue(wavelength)
  Color { red: white, green: white, blue: white } + color * ((255.0 - white) / color.strongest())
}

// `turn` is how far the viewer has turned it from the clearest angle.
pub view CrystalView(ray: Ray, turn: Angle = Angle {}, is_labeled: Bool = true) {
  live start = clearest_angle(ray)
  live drawing = Diagram(ray, @start + turn)
  live inside = @drawing.touches.map(touch => touch.point)
  live ink = ink_for(ray.wavelength, if is_labeled { 65.0 } else { white_on_card })

  <svg
    viewBox="{-width / 2.0} {-height / 2.0} {width} {height}"
    role="img"
    aria-label="A ray and a {ray.cloud.particle}. {words.journey(ray.cloud, ray.route())}"
    class.thumbnail={not is_labeled}
    style.color="rgb({@ink.red} {@ink.green} {@ink.blue})"
  >
    if ray.cloud == :rain { <circle class="drop" r={radius}/> }
    <Facets facets={@drawing.facets.filter(facet => not facet.is_in_front)}/>
    <path class="sunlight" d={path_through([@drawing.sun, @inside[0]])}/>
    <path class="ray" d={path_through(@inside + [@drawing.eye])}/>
    <Facets facets={@drawing.facets.filter(facet => facet.is_in_front)}/>
    if is_labeled {
      <path
        class="pulse"
        pathLength="100"
        d={path_through([@drawing.sun] + @inside + [@drawing.eye])}
      />
      <End at={@drawing.sun} word="sun"/>
      <End at={@drawing.eye} word="you"/>
      for i, touch in @drawing.touches key i {
        <circle class="touch" cx={touch.point.x} cy={touch.point.y} r="2.8"/>
        if ray.cloud != :rain {
          <text class="face" x={touch.label.x} y={touch.label.y}>"{touch.face}"</text>
        }
      }
    }
  </svg>
}

view Facets(facets: List<Facet>) {
  for i, facet in facets key i {
    <path
      class="facet"
      class.front={facet.is_in_front}
      class.met={facet.is_met}
      fill-opacity={0.04 + 0.2 * facet.shine}
      d={path_through(facet.corners) + " Z"}
    />
  }
}

view End(at: Point, word: Str) {
  <rect class="tag" x={at.x - 17.0} y={at.y - 9.0} width="34" height="18" rx="9"/>
  <text x={at.x} y={at.y - 1.0}>{word}</text>
}

fn path_through(points: [Point]) -> Text {
  "M " + points.map(point => "{point.x.to_fixed(1)} {point.y.to_fixed(1)}").join(" L ")
}
