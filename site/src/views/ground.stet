// The part of the map that stays put: water, land, streets and houses.
import ../map/chart { Chart }
import ../map/land { height, width }
import ../map/point { path_through }
import ../map/scenery { Shape }
import ../map/streets

pub view Ground(chart: Chart) {
  live shores = streets.shores_path(chart)
  live paving = streets.all_streets(chart).map(street => path_through(street)).join("")

  <svg class="layer" viewBox="0 0 {width} {height}" aria-hidden="true">
    <defs>
      for shape in Shape.all { <Figure shape={shape}/> }
    </defs>
    <path class="ripple far" d={@shores}/>
    <path class="ripple near" d={@shores}/>
    <path class="shallows" d={@shores}/>
    <path class="embankment" d={@shores}/>
    <path class="land" d={@shores}/>
    <path class="paving" d={@paving}/>
    for district in chart.layout.land.districts() {
      square = streets.square(chart, district)
      <ellipse class="square" cx={square.x} cy={square.y} rx="24" ry="17"/>
    }
    for i, prop in scenery.props(chart) key i {
      <use
        href="#shape-{prop.shape.name}"
        class="prop tone-{prop.tone}"
        style.--lights-at={prop.lights_at}
        transform="translate({prop.at.x.to_fixed(1)} {prop.at.y.to_fixed(1)}) scale({prop.scale.to_fixed(2)})"
      />
    }
  </svg>
}

// Each shape stands on the origin, and is made of up to four layers of paint.
data Layers { wall: Text = "", roof: Text = "", leaves: Text = "", windows: Text = "" }

fn layers_of(shape: Shape) -> Layers {
  match shape {
    :gable => Layers {
      wall: "M-10 0V-16L0 -27L10 -16V0Z",
      roof: "M-13 -14L0 -30L13 -14L10 -13L0 -25L-10 -13ZM5 -29h3.5v9l-3.5 -4Z",
      windows: "M-6 -10h4v5h-4ZM2 -10h4v5h-4ZM-1.5 -19h3v4h-3Z",
    }
    :stepped => Layers {
      wall: "M-10 0V-19h3v-4h3v-4h2v-4h4v4h2v4h3v4h3V0Z",
      roof: "M-10 -14h20v1.5h-20ZM-2 0v-7h4v7Z",
      windows: "M-7.5 -9h3.5v5h-3.5ZM4 -9h3.5v5h-3.5ZM-2 -22h4v5h-4Z",
    }
    :cottage => Layers {
      wall: "M-13 0V-12H13V0Z",
      roof: "M-15 -11L-9 -23H4v-4h4v4h1L15 -11ZM-2 0v-8h4v8Z",
      windows: "M-9.5 -8h4v4h-4ZM5.5 -8h4v4h-4Z",
    }
    :tall => Layers {
      wall: "M-9 0V-24H9V0Z",
      roof: "M-11 -23L-5 -33H5L11 -23Z",
      windows: "M-6 -20h4v5h-4ZM2 -20h4v5h-4ZM2 -10h4v5h-4Z",
    }
    :church => Layers {
      wall: "M-14 0V-32H-2V-14H17V0Z",
      roof: "M-16 -31L-8 -56L0 -31ZM-2 -13V-23H13L19 -13Z",
      windows: "M-10 -21v-5a2 2 0 0 1 4 0v5ZM2 -4v-5a1.5 1.5 0 0 1 3 0v5ZM9 -4v-5a1.5 1.5 0 0 1 3 0v5Z",
    }
    :linden => Layers {
      roof: "M-1 0v-8h2v8Z",
      leaves: "M-6 -5a6 6 0 0 1 -2 -11a8 8 0 0 1 16 0a6 6 0 0 1 -2 11Z",
    }
    :poplar => Layers {
      roof: "M-1 0v-6h2v6Z",
      leaves: "M0 -3C-10 -6 -5 -22 0 -32C5 -22 10 -6 0 -3Z",
    }
    :boat => Layers {
      wall: "M1 -9V-29L12 -9ZM-1 -9V-24L-8 -9Z",
      roof: "M-13 -8H14L9 -2H-9Z",
      windows: "M-14 -12h3v3h-3Z",
    }
  }
}

view Figure(shape: Shape) {
  live layers = layers_of(shape)

  <g id="shape-{shape.name}">
    <path class="wall" d={@layers.wall}/>
    <path class="roof" d={@layers.roof}/>
    <path class="leaves" d={@layers.leaves}/>
    <path class="windows" d={@layers.windows}/>
  </g>
}
