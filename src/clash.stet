// Finds the notices that can't both be obeyed.
import ./notice { Notice }
import ./records { Record }
import ./window { Window }

pub table Reason | words: Str {
  no_track_left  | "the two shortenings leave no track to run on"
  two_diversions | "trains can't take both diversions"
  end_removed    | "the shortened line starts or ends where its trains don't stop"
}

pub data Clash { notices: (Record, Record), period: Window, reason: Reason }

// Says why two notices couldn't be in force together, whatever their windows are.
pub fn contradiction(a: Notice, b: Notice) -> Reason? {
  claim if a.route != b.route or a == b { result is none }

  if a.route != b.route { return none }

  share_track = max(a.first, b.first) < min(a.last, b.last)
  is_repeat = a.first == b.first and a.last == b.last and a.change == b.change
  match (a.change, b.change) {
    (:only, :only) if not share_track => :no_track_left
    (:via(_), :via(_)) if share_track and not is_repeat => :two_diversions
    (:only, :skip | :via(_)) if removes_new_end(b, a) => :end_removed
    (:skip | :via(_), :only) if removes_new_end(a, b) => :end_removed
    else => none
  }
}

pub proof fn order_is_ignored(a: Notice, b: Notice) {
  claim contradiction(a, b) == contradiction(b, a)
}

// An end that the line has anyway isn't something that the shortening asks for.
fn removes_new_end(notice: Notice, shortening: Notice) -> Bool {
  (shortening.first > 0 and notice.removes(shortening.first))
    or (shortening.last < shortening.route.stations.size - 1 and notice.removes(shortening.last))
}

fn between(a: Notice, b: Notice) -> Clash? {
  claim if result is some(clash) { clash.notices == (a.source, b.source) }

  // The period is just the time when contradictory notices are both in force.
  claim every moment: Moment {
    (result is some(clash) and clash.period.has(moment))
      == (contradiction(a, b) is not none and a.window.has(moment) and b.window.has(moment))
  }

  period = try a.window.overlap(b.window)
  Clash { notices: (a.source, b.source), period, reason: try contradiction(a, b) }
}

// Returns a clash for each contradictory pair, in the order of the file.
pub fn find_all(notices: [Notice]) -> List<Clash> {
  claim every i in 0..notices.size {
    every j in i + 1..notices.size {
      if between(notices[i], notices[j]) is some(clash) { result.has(clash) }
    }
  }

  claim every clash in result {
    any a in notices {
      any b in notices { between(a, b) == clash }
    }
  }

  var clashes = List<Clash>()
  for index, notice in notices {
    clashes.append(notices[index + 1..].filter_map(later => between(notice, later)))
  }

  clashes
}

pub fn Clash.in_words(self) -> Text {
  (a, b) = @notices
  """
    Clash from {@period.in_words()}: {@reason.words}
      line {a.line_number}: {a.text}
      line {b.line_number}: {b.text}
    """
}
