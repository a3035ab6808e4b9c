// Adds ways by other lines and on foot to the advice that a line's own trains allow.
import ./chart { Chart }
import ./doubling_back { Plan }
import ./network { Station }
import ./report { Advice, Report }
import ./search { Search }
import ./transit { Step, ride_minutes }

// What riders on one route can use. `ahead` and `back` are the stops of its line's two directions.
// Most advice starts at the poster's own station, so all of its routes share one search from there.
pub data Outlook { ahead: [Station], back: [Station], chart: read Chart, from_here: read Search? }

pub fn add(report: Report, outlook: Outlook) -> Report {
  match report {
    :stops(onward, missed) => :stops(onward, missed.map(advice => improve(advice, outlook)))
    :passes(arrival, missed) => :passes(
      arrival.map(advice => improve(advice, outlook)),
      missed.map(advice => improve(advice, outlook)),
    )
    :unconfirmed => :unconfirmed
  }
}

fn improve(advice: Advice, outlook: Outlook) -> Advice {
  (from, to) = (advice.from, advice.to)
  if advice.way is :double_back(plan) {
    limit = plan_minutes(plan, outlook.ahead, outlook.back, from, to)
    return Advice { ..advice, quicker: outlook.best_way(from, to, limit) }
  }

  steps = outlook.best_way(from, to, none) else return advice
  Advice { ..advice, way: :steps(steps) }
}

// Returns none if the plan needs an earlier call than the last, which makes it slower than any way.
fn plan_minutes(plan: Plan, ahead: [Station], back: [Station], from: Station, to: Station) -> Int? {
  match plan {
    :take_back => ride_minutes(back, from, to)
    :ride_past(turn) => (try ride_minutes(ahead, from, turn)) + try ride_minutes(back, turn, to)
    :go_back(turn) => (try ride_minutes(back, from, turn)) + try ride_minutes(ahead, turn, to)
    :go_back_and_past(first, second) => (try ride_minutes(back, from, first))
      + (try ride_minutes(ahead, first, second))
      + try ride_minutes(back, second, to)
  }
}

fn Outlook.best_way(self, from: Station, to: Station, limit: Int?) -> List<Step>? {
  if @from_here is some(search) and search.from == from { return search.best_way(to, limit) }
  Search.new(@chart, from).best_way(to, limit)
}
