// Finds the notices that can't both be obeyed.
import ./notice { Notice }
import ./records { Record }
import ./window { Window }

pub table Reason | words: Str {
  no_track_left  | "the two shortenings leave no track to run on"
  two_diversions | "trains can't take both diversions"
  end_removed    | "the shortened line starts or ends where its trains don't stop"
}

pub data Clash { notices: (Record, Record), period: Window, reason: Reason }

// Track number `at` joins the stations at positions `at` and `at + 1`.
spec fn has_track(notice: Notice, at: Int) -> Bool { notice.first <= at < notice.last }

spec fn have_common_track(a: Notice, b: Notice) -> Bool {
  any at in 0..a.route.stations.size { has_track(a, at) and has_track(b, at) }
}

// The notice makes this station the first or last of its line, which it wouldn't usually be.
spec fn is_new_end(notice: Notice, position: Int) -> Bool {
  notice.change is :only
    and (position == notice.first or position == notice.last)
    and 0 < position < notice.route.stations.size - 1
}

spec fn passes_end_of(notice: Notice, shortening: Notice) -> Bool {
  notice.change is not :only and any position in 0..shortening.route.stations.size {
    is_new_end(shortening, position) and notice.removes(position)
  }
}

// The three kinds of contradiction that README.md gives.
spec fn applies(reason: Reason, a: Notice, b: Notice) -> Bool {
  a.route == b.route and match reason {
    :no_track_left => a.change is :only and b.change is :only and not have_common_track(a, b)
    :two_diversions => a.change is :via(_)
      and b.change is :via(_)
      and have_common_track(a, b)
      and (a.first, a.last, a.change) != (b.first, b.last, b.change)
    :end_removed => passes_end_of(a, b) or passes_end_of(b, a)
  }
}

// Says why two notices couldn't be in force together, whatever their windows are.
pub fn contradiction(a: Notice, b: Notice) -> Reason? {
  claim if a.route != b.route or a == b { result is none }
  claim every reason: Reason { (result == reason) == applies(reason, a, b) }

  if a.route != b.route { return none }

  share_track = max(a.first, b.first) < min(a.last, b.last)
  is_repeat = a.first == b.first and a.last == b.last and a.change == b.change
  prove if share_track {
    has_track(a, max(a.first, b.first)) and has_track(b, max(a.first, b.first))
  }

  match (a.change, b.change) {
    (:only, :only) if not share_track => :no_track_left
    (:via(_), :via(_)) if share_track and not is_repeat => :two_diversions
    (:only, :skip | :via(_)) if removes_new_end(b, a) => :end_removed
    (:skip | :via(_), :only) if removes_new_end(a, b) => :end_removed
    else => none
  }
}

pub proof fn order_is_ignored(a: Notice, b: Notice) {
  claim contradiction(a, b) == contradiction(b, a)
}

// An end that the line has anyway isn't something that the shortening asks for.
fn removes_new_end(notice: Notice, shortening: Notice) -> Bool {
  (shortening.first > 0 and notice.removes(shortening.first))
    or (shortening.last < shortening.route.stations.size - 1 and notice.removes(shortening.last))
}

fn between(a: Notice, b: Notice) -> Clash? {
  claim if result is some(clash) {
    clash.notices == (a.source, b.source) and clash.reason == contradiction(a, b)
  }

  // The period is just the time when contradictory notices are both in force.
  claim every moment: Moment {
    (result is some(clash) and clash.period.has(moment))
      == (contradiction(a, b) is not none and a.window.has(moment) and b.window.has(moment))
  }

  period = try a.window.overlap(b.window)
  Clash { notices: (a.source, b.source), period, reason: try contradiction(a, b) }
}

// There's no moment at which two contradictory notices are both in force.
pub spec fn is_absent(notices: [Notice]) -> Bool {
  every a in notices {
    every b in notices {
      contradiction(a, b) is none
        or a.window.end <= b.window.start
        or b.window.end <= a.window.start
    }
  }
}

// Returns a clash for each contradictory pair, in the order of the file.
pub fn find_all(notices: [Notice]) -> List<Clash> {
  claim result.is_empty() == is_absent(notices)
  claim every i in 0..notices.size {
    every j in i + 1..notices.size {
      if between(notices[i], notices[j]) is some(clash) { result.has(clash) }
    }
  }

  claim every clash in result {
    any a in notices {
      any b in notices { between(a, b) == clash }
    }
  }

  // Wherever they come in the file, two contradictory notices are reported together.
  claim every a in notices {
    every b in notices {
      every moment: Moment {
        if contradiction(a, b) is not none and a.window.has(moment) and b.window.has(moment) {
          any clash in result {
            clash.period.has(moment)
              and (clash.notices == (a.source, b.source) or clash.notices == (b.source, a.source))
          }
        }
      }
    }
  }

  var clashes = List<Clash>()
  for index, notice in notices {
    clashes.append(notices[index + 1..].filter_map(later => between(notice, later)))
  }

  clashes
}

pub fn Clash.in_words(self) -> Text {
  (a, b) = @notices
  """
    Clash from {@period.in_words()}: {@reason.words}
      line {a.line_number}: {a.text}
      line {b.line_number}: {b.text}
    """
}
