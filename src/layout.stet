// Puts a poster into words, as plain text.
import unicode
import unicode/wrapping
import ./district { District }
import ./network { Network, Route, Station }
import ./poster { Poster, Section }
import ./ranges { Context }
import ./report { Advice, Answer }
import ./transit { Means, Step }

const width = 72

pub fn text(poster: Poster, network: Network, around: District) -> Text {
  rule = "=".repeat(width)
  var page = "{rule}\n{paragraph(0, "Service at {network.name(poster.station)}")}{rule}\n"
  for section in poster.sections {
    page.add("\n{section_text(section, poster.station, network, around)}")
  }

  if poster.sections.is_empty() { page.add("\nNo line serves this station.\n") }
  if has_advice(poster, advice => advice.answer is :way(_) or advice.quicker is not none) {
    page.add("\nFinish your journey before the period ends.\n")
  } else if has_advice(poster, advice => advice.answer is :double_back(_)) {
    page.add("\nIf you double back, finish your journey before the period ends.\n")
  }

  page
}

fn has_advice(poster: Poster, is_wanted: fn(Advice) -> Bool) -> Bool {
  poster.sections.any(section => section.entries.any(entry => entry.report.advice().any(is_wanted)))
}

fn section_text(section: Section, station: Station, network: Network, around: District) -> Text {
  var out = "{section.route.title()}\n"
  for entry in section.entries {
    out.add("  {entry.window.in_words()}\n")
    context = Context { station, route: section.route, entry, around }
    for sentence in sentences(context, network) { out.add(paragraph(4, sentence)) }
  }

  when = if section.entries.is_empty() { "No changes" } else { "At other times" }
  out + paragraph(2, "{when}: {usual_service(station, section.route)}.")
}

fn usual_service(station: Station, route: Route) -> Str {
  if not route.stations.has(station) { return "trains do not stop here" }
  if route.stations.last() == station { return "trains end here as usual" }
  "trains stop here and go on as usual"
}

fn sentences(context: Context, network: Network) -> List<Text> {
  match context.entry.report {
    :unconfirmed => ["Service is NOT CONFIRMED. Ask staff before you travel."]
    :stops(onward, missed) => {
      next = if onward.is_empty() {
        "This is the last stop."
      } else {
        "Then: {names(onward, network)}."
      }

      ["Trains stop here. {next}"]
        + last_call_warning(onward, context.station, network)
        + departures(missed, context, network)
    }
    :passes(arrival, missed) => {
      var lines: List<Text> = ["Trains do NOT stop here."]
      if arrival is some(advice) {
        from = network.name(advice.from)
        words = answer_in_words(advice.answer, context.route, network)
        lines.push("To get here from {from}: {words}.")
        if advice.quicker is some(steps) {
          lines.push("Or from {from}: {steps_in_words(steps, network)}.")
        }
      }

      lines + departures(missed, context, network)
    }
  }
}

// Where two diversions cross, a train at the platform may have already made some of the next stops.
fn last_call_warning(onward: [Station], station: Station, network: Network) -> List<Text> {
  last_call = onward.find_last(station) else return []
  rest = match onward[last_call + 1..] {
    [] => "makes NO more stops"
    stops => "goes on ONLY to {names(stops, network)}"
  }

  ["Check before you board, as each train stops here more than once. The last time, it {rest}."]
}

// What a sentence says for one destination. It only has steps if its words give a way.
data Journey { to: Station, words: Text, steps: [Step]? }

fn departures(missed: [Advice], context: Context, network: Network) -> List<Text> {
  first = missed.map(advice => Journey {
    to: advice.to,
    words: answer_in_words(advice.answer, context.route, network),
    steps: if advice.answer is :way(steps) { steps } else { none },
  })

  quicker = missed.filter_map(advice => {
    steps = try advice.quicker
    Journey { to: advice.to, words: steps_in_words(steps, network), steps }
  })

  by_destination("For", first, context, network)
    + by_destination("Or for", quicker, context, network)
}

// Destinations with the same words share a sentence, even if those describe different walks.
fn by_destination(
  opening: Str,
  journeys: [Journey],
  context: Context,
  network: Network,
) -> List<Text> {
  journeys.group_by(journey => journey.words).map((words, group) => {
    "{opening} {destinations_in_words(group, context, network)}: {words}."
  })
}

fn destinations_in_words(group: [Journey], context: Context, network: Network) -> Text {
  destinations = group.map(journey => journey.to)
  range = ranges.of(destinations, group[0].steps, context) else return names(destinations, network)
  "all stations from {network.name(range.first)} to {network.name(range.last)}"
}

fn answer_in_words(answer: Answer, route: Route, network: Network) -> Text {
  ahead = route.title()
  back = route.reversed().title()
  match answer {
    :double_back(:take_back) => "take {back}"
    :double_back(:ride_past(turn)) => "ride {ahead} to {network.name(turn)}, then take {back}"
    :double_back(:go_back(turn)) => "ride {back} to {network.name(turn)}, then take {ahead}"
    :double_back(:go_back_and_past(first, second)) => "ride {back} to {network.name(first)}, ride {ahead} to {network.name(second)}, then take {back}"
    :way(steps) => steps_in_words(steps, network)
    :roundabout => "ask staff, as there is only a roundabout way"
    :impossible => "doubling back will NOT work"
    :unconfirmed => "ask staff, as {back} is not confirmed"
  }
}

fn steps_in_words(steps: [Step], network: Network) -> Text {
  last = steps.last() else panic("advice is for a journey between two different stations")
  var words = ""
  for step in steps[..steps.size - 1] {
    words.add("{means_in_words(step.by, "ride", network)} to {network.name(step.to)}, ")
  }

  if steps.size > 1 { words.add("then ") }
  words + means_in_words(last.by, "take", network)
}

fn means_in_words(means: Means, train_verb: Str, network: Network) -> Text {
  match means {
    :train(route) => "{train_verb} {network.routes[route].title()}"
    :foot(minutes) => "walk {minutes} min"
  }
}

fn names(stations: [Station], network: Network) -> Text {
  stations.map(station => copy network.name(station)).join(", ")
}

// Wraps the words to the page, with later rows indented a little further than the first.
fn paragraph(indent: Size, words: Str) -> Text {
  rows =
    wrapping.at_spaces(words, F64(width - indent - 2), word => F64(unicode.display_width(word)))
  margin = " ".repeat(indent)
  "{margin}{rows.join("\n{margin}  ")}\n"
}
