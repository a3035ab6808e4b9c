// Decides when a sentence may say "all stations from … to …" in place of its destinations. A list
// can have gaps, and riders would follow its directions to those stations too.
import ./district { District }
import ./entry { Entry }
import ./network { Route, Station }
import ./report { Advice, gives }
import ./transit { Step }
import ./way_rules { total_minutes }

const fewest_destinations = 4

pub data Range { first: Station, last: Station }

// The part of a station's poster that a sentence is in, and the trains that its riders can use.
pub data Context {
  station: read Station,
  route: read Route,
  entry: read Entry,
  around: read District,
}

// These are the stations that a rider takes the range to mean.
pub spec fn Range.has(self, station: Station, route: Route) -> Bool {
  first = route.stations.find(@first) else return false
  last = route.stations.find(@last) else return false
  any at, own in route.stations { own == station and first <= at <= last }
}

// The steps that a rider for this station takes, since a way's words don't name where it ends.
pub spec fn ending_at(station: Station, way: [Step]) -> [Step] {
  last = way.last() else return []
  way[..way.size - 1] + [Step { by: last.by, to: station }]
}

// The station has its own advice, and the way gets there in each of the period's spells.
pub spec fn is_served(station: Station, way: [Step], context: Context) -> Bool {
  way.size > 0
    and (any advice: Advice { gives(context.entry.report, advice) and advice.to == station })
    and every spell in context.around.spells {
      every moment: Moment {
        if spell.window.has(moment) and context.entry.window.has(moment) {
          total_minutes(ending_at(station, way), context.station, spell.chart.transit.world())
            is not none
        }
      }
    }
}

// The destinations are some of the route's stations, in order, and `way` is the steps to one of
// them if the sentence gives a way. Returns none if they must be listed.
pub fn of(destinations: [Station], way: [Step]?, context: Context) -> Range? {
  claim if result is some(range) {
    destinations.size >= 4
      and destinations.first() == range.first
      and destinations.last() == range.last
  }

  claim every station: Station {
    if result is some(range) and range.has(station, context.route) {
      destinations.has(station) or (way is some(steps) and is_served(station, steps, context))
    }
  }

  // Four or more stations in a row always make a range.
  claim every start in 0..context.route.stations.size {
    if destinations.size >= 4
        and context.route.stations[start..].first_items(destinations.size) == destinations {
      result is not none
    }
  }

  if destinations.size < fewest_destinations { return none }

  route = context.route
  range = Range { first: destinations[0], last: destinations[destinations.size - 1] }
  for station in route.stations[position(range.first, route)..position(range.last, route) + 1] {
    if not destinations.has(station) and not can_take_in(station, try way, context) { return none }
  }

  range
}

fn position(destination: Station, route: Route) -> Size {
  route.stations.find(destination) else panic("advice is for the route's own stations")
}

// The same words must get riders to this station for the whole period. It also needs advice of its
// own, or this way would be its only advice, when it's quicker to stay on the train.
fn can_take_in(station: Station, way: [Step], context: Context) -> Bool {
  claim if result { is_served(station, way, context) }

  last = way.size - 1
  steps = way[..last] + [Step { by: way[last].by, to: station }]
  context.around.spells.all(spell => {
    spell.window.overlap(context.entry.window) is none
      or spell.chart.transit.minutes(steps, context.station, station) is not none
  }) and context.entry.report.advice().any(advice => advice.to == station)
}
