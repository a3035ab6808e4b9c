// Decides when a sentence may say "all stations from … to …" in place of its destinations. A list
// can have gaps, and riders would follow its directions to those stations too.
import ./district { District }
import ./network { Route, Station }
import ./poster { Entry }
import ./transit { Step }

const fewest_destinations = 4

pub data Range { first: Station, last: Station }

// The part of a station's poster that a sentence is in, and the trains that its riders can use.
pub data Context {
  station: read Station,
  route: read Route,
  entry: read Entry,
  around: read District,
}

// The destinations are some of the route's stations, in order, and `way` is the steps to one of
// them if the sentence gives a way. Returns none if they must be listed.
pub fn of(destinations: [Station], way: [Step]?, context: Context) -> Range? {
  if destinations.size < fewest_destinations { return none }

  route = context.route
  range = Range { first: destinations[0], last: destinations[destinations.size - 1] }
  for station in route.stations[position(range.first, route)..position(range.last, route) + 1] {
    if not destinations.has(station) and not can_take_in(station, try way, context) { return none }
  }

  range
}

fn position(destination: Station, route: Route) -> Size {
  route.stations.find(destination) else panic("advice is for the route's own stations")
}

// The same words must get riders to this station for the whole period. It also needs advice of its
// own, or this way would be its only advice, when it's quicker to stay on the train.
fn can_take_in(station: Station, way: [Step], context: Context) -> Bool {
  last = way.size - 1
  steps = way[..last] + [Step { by: way[last].by, to: station }]
  context.around.spells.all(spell => {
    spell.window.overlap(context.entry.window) is none
      or spell.chart.transit.minutes(steps, context.station, station) is not none
  }) and context.entry.report.advice().any(advice => advice.to == station)
}
