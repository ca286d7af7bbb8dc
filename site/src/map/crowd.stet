// The room that the pins take up on the map, and what that leaves for the walker, the tolls and
// the districts' names. A toll is the "loses" badge that hangs below a pin. Sizes here follow the
// views' style sheets, and the tests in views/ for town_map, trail and toll try them there.
import ../foresight { lost_by_crossing }
import ../people { Person }
import ../town { District }
import ../walk { Walk }
import ./chart { Chart }
import ./land { height, width }
import ./point { Point }
import ./streets

// Pins keep a readable size, so they cover more of a smaller map. Room is worked out for a drawing
// that's this many pixels wide, and the style sheets go by that until they reach the next.
pub table Scale | pixels: F64 {
  px245         | 245.0
  px265         | 265.0
  px290         | 290.0
  px360         | 360.0
  px480         | 480.0
  px640         | 640.0
}

// The tolls need every scale, so that few are left off. The walker and the districts' names make do
// with three.
pub table MapSize | scale: Scale {
  small           | :px265
  medium          | :px480
  large           | :px640
}

// The walker would go this far, in the map's units, to get from wholly hidden to wholly clear.
const worth_of_being_seen = 1500.0

// A few islands have a pin or a toll on every side. Rather than have more than this share hidden,
// the walker wades into the river, though never as far as the other bank.
const most_hidden_ashore = 0.4
const deepest_wade = 60.0

// The figure is drawn around its point, and it's the feet that stand on the ground.
const to_the_feet = Point { x: 0.0, y: 25.0 }

// All that decides where the pins are and how large. `companion` is the person on whose bridge the
// walker is standing, if any.
pub data Crowd { chart: Chart, walk: Walk, companion: Person? }

// How far the walker stands from the end of their trail, to be seen among the pins.
pub fn Crowd.step_aside(self, size: MapSize) -> Point {
  scale = size.scale
  pins = @pin_patches(scale)
  end = @end_of_trail()
  if walker_patch(scale, end).share_under(pins) == 0.0 { return Point { x: 0.0, y: 0.0 } }
  ashore = best_spot(end, @footholds(0.0), pins, scale)
  if walker_patch(scale, ashore).share_under(pins) <= most_hidden_ashore {
    return ashore.minus(end)
  }

  best_spot(end, @footholds(deepest_wade), pins, scale).minus(end)
}

fn best_spot(end: Point, others: [Point], pins: [Patch], scale: Scale) -> Point {
  ([end] + others).min_by(spot => {
    hidden = walker_patch(scale, spot).share_under(pins)
    (hidden * worth_of_being_seen + spot.distance_to(end)).to_int_clamped(0, 100000)
  }) else panic("there is always the end of the trail")
}

// The districts whose names would have nothing over them.
pub fn Crowd.clear_names(self, size: MapSize) -> List<District> {
  scale = size.scale
  spot = @end_of_trail().plus(@step_aside(size))
  taken = @pin_patches(scale) + [walker_patch(scale, spot)]
  @chart.layout.land.districts()
    .filter(district => name_patch(@chart, district, scale).share_under(taken) == 0.0)
}

// The smallest scale from which this person's toll is always clear. It's left off below that.
pub fn Crowd.toll_shows_from(self, person: Person) -> Scale? {
  var smallest: Scale? = none
  for scale in reverse Scale.all {
    if not @clear_tolls(scale).has(person) { break }
    smallest = scale
  }

  smallest
}

// Those whose tolls would touch nobody else's name or face. Of two tolls that touch, one stays.
fn Crowd.clear_tolls(self, scale: Scale) -> List<Person> {
  var taken = Person.all.map(person => @pin_patch(scale, person).with_lean())
  var clear = List<Person>()
  for person in @walk.choices() {
    toll = @toll_patch(scale, person) else continue
    if toll.share_under(taken) > 0.0 { continue }
    taken.push(toll)
    clear.push(person)
  }

  clear
}

fn Crowd.end_of_trail(self) -> Point {
  if @companion is some(person) {
    streets.waiting_place(@chart, person)
  } else {
    streets.square(@chart, @walk.here())
  }
}

// Where else the walker could stand: in the same district, or by either end of the same bridge.
fn Crowd.footholds(self, wade: F64) -> List<Point> {
  layout = @chart.layout
  (middle, paces, banks) = if @companion is some(person) {
    (layout.sites[Int(person)].middle(), 8, 2)
  } else {
    (layout.squares[@walk.here()], 16, 1)
  }

  districts = @walk.stops[@walk.stops.size - banks..]
  var spots = List<Point>()
  for across in -paces..=paces {
    for down in -paces..=paces {
      ground = middle.plus(Point { x: F64(across), y: F64(down) }.times(15.0))
      if not districts.any(district => layout.land.is_inland(ground, district, -wade)) { continue }
      spot = streets.bend(@chart, ground).minus(to_the_feet)

      // The map keeps some room above the drawing, for the pins.
      if 40.0 <= spot.x <= width - 40.0 and -35.0 <= spot.y <= height - 40.0 { spots.push(spot) }
    }
  }

  spots
}

// A part of the map, in its own units.
data Patch { left: F64, top: F64, right: F64, bottom: F64 }

// Where two of the others overlap, that part counts twice.
fn Patch.share_under(self, others: [Patch]) -> F64 {
  var covered = 0.0
  for other in others {
    across = min(@right, other.right) - max(@left, other.left)
    down = min(@bottom, other.bottom) - max(@top, other.top)
    if across > 0.0 and down > 0.0 { covered += across * down }
  }

  covered / ((@right - @left) * (@bottom - @top))
}

// What a style sheet writes as max(least px, share cqw), in pixels.
fn Scale.grown(self, least: F64, share: F64) -> F64 { max(least, share * @pixels / 100.0) }

// Something that's `across` pixels wide, with the share `leftward` of that on the point's left, and
// that reaches from `top` to `bottom` pixels below it.
fn Scale.patch(self, at: Point, across: F64, top: F64, bottom: F64, leftward: F64 = 0.5) -> Patch {
  unit = width / @pixels
  left = at.x - across * leftward * unit
  Patch { left, top: at.y + top * unit, right: left + across * unit, bottom: at.y + bottom * unit }
}

// A guess, which leaves some to spare for a font that's wider than Times.
fn ems_in(text: Str) -> F64 { 0.6 + 0.48 * F64(text.char_count()) }

fn walker_patch(scale: Scale, at: Point) -> Patch {
  across = scale.grown(20.0, 4.0)
  scale.patch(at, across, -0.73 * across, 0.5 * across)
}

fn name_patch(chart: Chart, district: District, scale: Scale) -> Patch {
  (font, top) = (scale.grown(10.0, 1.8), scale.grown(0.0, 2.2))
  across = font * ems_in(chart.district_name(district))
  scale.patch(streets.square(chart, district), across, top, top + 1.2 * font)
}

// Wherever a pin or its toll may be drawn until the next move, so that picking one disturbs
// nothing.
fn Crowd.pin_patches(self, scale: Scale) -> List<Patch> {
  var patches = List<Patch>()
  for person in Person.all {
    patches.push(@pin_patch(scale, person))
    if @toll_patch(scale, person) is some(toll) { patches.push(toll) }
  }

  patches
}

fn Crowd.pin_patch(self, scale: Scale, person: Person) -> Patch {
  (face, font) = (scale.grown(28.0, 5.8), scale.grown(10.5, 1.65))
  is_beside = @companion == person
  can_pick = @companion is none and @walk.can_cross(person)
  size = if can_pick { 1.15 } else if @walk.met.has(person) and not is_beside { 0.85 } else { 1.0 }
  label = font * (1.1 + ems_in(person.called))
  picked = if can_pick { size * font * (1.1 + ems_in("Cross")) } else { 0.0 }
  across = max(max(min(size, 1.0) * label, picked), size * (face + 6.0))
  foot = 0.14 * face + (if is_beside { scale.grown(11.0, 2.3) } else { 0.0 })
  top = foot + size * (face + 9.0 + 1.45 * font)
  scale.patch(streets.waiting_place(@chart, person), across, -top, -foot)
}

// Near a side of the map, a pin's name leans toward the middle.
fn Patch.with_lean(self) -> Patch {
  share = (@left + @right) / 2.0 / width
  lean = 2.0 * (min(max(share, 0.15), 0.85) - share) * (@right - @left)
  Patch { ..self, left: @left + min(lean, 0.0), right: @right + max(lean, 0.0) }
}

// There's a toll only where a crossing could be made now, and would lose someone.
fn Crowd.toll_patch(self, scale: Scale, person: Person) -> Patch? {
  if @companion is not none { return none }
  faces = lost_by_crossing(@walk, person).size
  if faces == 0 { return none }
  at = streets.waiting_place(@chart, person)
  (face, top) = (scale.grown(14.0, 2.5), scale.grown(0.0, 1.6))
  step = face + 2.0 + min(0.0, scale.grown(0.0, 1.0) - 8.0)
  across = scale.grown(10.0, 1.5) * 3.3 + 9.0 + face + step * F64(faces - 1)
  scale.patch(at, across, top, top + face + 6.0, leftward: at.x / width)
}
