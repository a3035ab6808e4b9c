// Adds ways by other lines and on foot to the advice that a line's own trains allow.
import ./chart { Chart }
import ./network { Station }
import ./report { Advice, Report }
import ./search { Search }
import ./transit { Step }

// Most advice starts at the poster's own station, so all of its routes share one search from there.
pub data Outlook { chart: read Chart, from_here: read Search? }

pub fn add(report: Report, outlook: Outlook) -> Report {
  match report {
    :stops(onward, missed) => :stops(onward, missed.map(advice => improve(advice, outlook)))
    :passes(arrival, missed) => :passes(
      arrival.map(advice => improve(advice, outlook)),
      missed.map(advice => improve(advice, outlook)),
    )
    :unconfirmed => :unconfirmed
  }
}

fn improve(advice: Advice, outlook: Outlook) -> Advice {
  if advice.way is :double_back(_) { return advice }
  steps = outlook.best_way(advice.from, advice.to) else return advice
  Advice { ..advice, way: :steps(steps) }
}

fn Outlook.best_way(self, from: Station, to: Station) -> List<Step>? {
  if @from_here is some(search) and search.from == from { return search.best_way(to) }
  Search.new(@chart, from).best_way(to)
}
