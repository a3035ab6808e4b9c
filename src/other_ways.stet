// Adds ways by other lines and on foot to the advice that a line's own trains allow.
import ./chart { Chart }
import ./doubling_back { Plan }
import ./network { Route, Station }
import ./report { Advice, Report, gives, tells }
import ./rules { Scene }
import ./search { Search }
import ./transit { Step, ride_minutes }
import ./way_rules { World, is_quickest }

// What riders on one route can use. `ahead` and `back` are the stops of its line's two directions.
// Most advice starts at the poster's own station, so all of its routes share one search from there.
pub data Outlook { ahead: [Station], back: [Station], chart: read Chart, from_here: read Search? }

// The search is of this chart.
pub spec fn Outlook.is_consistent(self) -> Bool {
  if @from_here is some(search) { search.chart.transit == @chart.transit }
}

// A way is shown just when one beats doubling back, or there's one and no doubling back. It works,
// and no way is quicker.
pub spec fn shows_best_way(
  advice: Advice,
  ahead: [Station],
  back: [Station],
  world: World,
) -> Bool {
  (from, to) = (advice.from, advice.to)
  match advice.answer {
    :double_back(plan) => is_quickest(
      advice.quicker,
      way_rules.plan_minutes(plan, ahead, back, from, to),
      from,
      to,
      world,
    )
    :way(steps) => advice.quicker is none and is_quickest(steps, none, from, to, world)
    :roundabout | :impossible | :unconfirmed =>
      advice.quicker is none and is_quickest(none, none, from, to, world)
  }
}

pub spec fn shows_best_ways(
  report: Report,
  ahead: [Station],
  back: [Station],
  world: World,
) -> Bool {
  every advice: Advice {
    if gives(report, advice) { shows_best_way(advice, ahead, back, world) }
  }
}

// Wherever the draft tells the truth about the line's own trains, so does the report.
pub spec fn is_as_true(report: Report, draft: Report) -> Bool {
  every station: Station {
    every route: Route {
      every scene: Scene {
        if tells(draft, station, route, scene) { tells(report, station, route, scene) }
      }
    }
  }
}

pub fn add(report: Report, outlook: Outlook) -> Report {
  proved require outlook.is_consistent()
  claim shows_best_ways(result, outlook.ahead, outlook.back, outlook.chart.transit.world())
  claim is_as_true(result, report)

  match report {
    :stops(onward, missed) => :stops(onward, missed.map(advice => improve(advice, outlook)))
    :passes(arrival, missed) => :passes(
      arrival.map(advice => improve(advice, outlook)),
      missed.map(advice => improve(advice, outlook)),
    )
    :unconfirmed => :unconfirmed
  }
}

fn improve(advice: Advice, outlook: Outlook) -> Advice {
  require advice.answer is not :way(_)
  proved require outlook.is_consistent()
  claim shows_best_way(result, outlook.ahead, outlook.back, outlook.chart.transit.world())
  claim result.from == advice.from and result.to == advice.to
  claim result.answer == advice.answer
    or (result.answer is :way(_) and advice.answer is not :double_back(_))

  (from, to) = (advice.from, advice.to)
  if advice.answer is :double_back(plan) {
    limit = plan_minutes(plan, outlook.ahead, outlook.back, from, to)
    quicker = outlook.best_way(from, to, limit)
    return Advice { from, to, answer: :double_back(plan), quicker }
  }

  steps = outlook.best_way(from, to, none) else return Advice { from, to, answer: advice.answer }
  Advice { from, to, answer: :way(steps) }
}

// Returns none if the plan needs an earlier call than the last, which makes it slower than any way.
fn plan_minutes(plan: Plan, ahead: [Station], back: [Station], from: Station, to: Station) -> Int? {
  claim result == way_rules.plan_minutes(plan, ahead, back, from, to)

  match plan {
    :take_back => ride_minutes(back, from, to)
    :ride_past(turn) => (try ride_minutes(ahead, from, turn)) + try ride_minutes(back, turn, to)
    :go_back(turn) => (try ride_minutes(back, from, turn)) + try ride_minutes(ahead, turn, to)
    :go_back_and_past(first, second) => (try ride_minutes(back, from, first))
      + (try ride_minutes(ahead, first, second))
      + try ride_minutes(back, second, to)
  }
}

fn Outlook.best_way(self, from: Station, to: Station, limit: Int?) -> List<Step>? {
  proved require @is_consistent()
  claim is_quickest(result, limit, from, to, @chart.transit.world())

  if @from_here is some(search) and search.from == from { return search.best_way(to, limit) }
  Search.new(@chart, from).best_way(to, limit)
}
