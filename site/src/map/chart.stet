// Makes a town from its number. It tries layouts at random until one is fit for an evening.
import random { Rng }
import ../endings { endings_from }
import ../people { Person }
import ../town { Bridge, District, Town }
import ../walk { Walk }
import ./land { Land, Site, is_in_view }
import ./names
import ./point { Point }

pub const last_town = 9999

pub type TownNumber = Int where 1 <= it <= last_town

// These leave room for the portraits and the labels.
const gap_between_bridges = 165.0
const gap_to_square = 105.0

// An atlas with fewer endings is soon filled, and one with more is a chore.
const fewest_endings = 8
const most_endings = 16

pub data Chart {
  number: TownNumber,
  name: Text,
  layout: Layout,
  district_names: List<Text>,
  bridge_names: List<Text>,
}

// The sites are in the order of Person.all, like the bridges of the town that `start` is in.
pub data Layout { land: Land, squares: List<Point>, sites: List<Site>, start: Walk }

pub fn Chart.new(number: TownNumber) -> Chart {
  var rng = random.new(number)
  layout = first_fit_layout(edit rng)
  are_islands = layout.land.seeds.map(seed => is_in_view(seed, 260.0))
  district_names = names.for_districts(edit rng, are_islands)
  bridge_names = names.for_bridges(edit rng)
  Chart { number, name: town_name(number), layout, district_names, bridge_names }
}

fn town_name(number: TownNumber) -> Text {
  var rng = random.stream(number, 1)
  names.for_town(edit rng)
}

pub fn Chart.bridge_name(self, person: Person) -> Text { @bridge_names[Int(person)] }

pub fn Chart.district_name(self, district: District) -> Text { @district_names[district] }

fn first_fit_layout(edit rng: Rng) -> Layout {
  loop {
    land = Land.random(edit rng)
    squares = land.districts().filter_map(district => land.square(district))
    if squares.size < land.seeds.size { continue }
    roomy = land.sites().filter(site => {
      squares.all(square => square.distance_to(site.middle()) >= gap_to_square)
    })

    for _ in 0..40 {
      sites = scatter_bridges(edit rng, roomy)
      town = Town.of(sites.map(site => Bridge { one_end: site.one_end, other_end: site.other_end }))
        else continue
      start = Walk(town, rng.below(squares.size))
      if is_worth_walking(start, land) { return Layout { land, squares, sites, start } }
    }
  }
}

// Chooses up to seven sites that are well apart.
fn scatter_bridges(edit rng: Rng, candidates: [Site]) -> List<Site> {
  var chosen = List<Site>(), free: List<Site> = candidates
  while chosen.size < Person.all.size {
    site = rng.choice(free) else break
    free.retain(other => other.middle().distance_to(site.middle()) >= gap_between_bridges)
    chosen.push(site)
  }

  rng.shuffle(edit chosen)
  chosen
}

// Every district has a bridge, the first step is a real choice, six goodbyes are possible, and
// there is nobody who always has to be missed.
fn is_worth_walking(start: Walk, land: Land) -> Bool {
  bridges = start.town.bridges
  if start.choices().size < 2 { return false }
  if not land.districts().all(district => bridges.any(bridge => bridge.touches(district))) {
    return false
  }

  found = endings_from(start)
  fewest_endings <= found.size <= most_endings
    and found[0].missed.size == 1
    and Person.all.all(person => found.any(ending => not ending.missed.has(person)))
}
