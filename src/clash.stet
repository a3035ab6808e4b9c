// Finds the notices that can't both be obeyed.
import ./notice { Notice }
import ./records { Record }
import ./window { Window }

pub table Reason | words: Str {
  no_track_left  | "the two shortenings leave no track to run on"
  two_diversions | "trains can't take both diversions"
  end_removed    | "the shortened line starts or ends where its trains don't stop"
}

pub data Clash { notices: (Record, Record), period: Window, reason: Reason }

// Says why two notices couldn't be in force together, whatever their windows are.
pub fn contradiction(a: Notice, b: Notice) -> Reason? {
  if a.route != b.route { return none }

  share_track = max(a.first, b.first) < min(a.last, b.last)
  is_repeat = a.first == b.first and a.last == b.last and a.change == b.change
  match (a.change, b.change) {
    (:only, :only) if not share_track => :no_track_left
    (:via(_), :via(_)) if share_track and not is_repeat => :two_diversions
    (:only, :skip | :via(_)) if removes_new_end(b, a) => :end_removed
    (:skip | :via(_), :only) if removes_new_end(a, b) => :end_removed
    else => none
  }
}

// An end that the line has anyway isn't something that the shortening asks for.
fn removes_new_end(notice: Notice, shortening: Notice) -> Bool {
  (shortening.first > 0 and notice.removes(shortening.first))
    or (shortening.last < shortening.route.stations.size - 1 and notice.removes(shortening.last))
}

fn between(a: Notice, b: Notice) -> Clash? {
  period = try a.window.overlap(b.window)
  Clash { notices: (a.source, b.source), period, reason: try contradiction(a, b) }
}

// Returns a clash for each contradictory pair, in the order of the file.
pub fn find_all(notices: [Notice]) -> List<Clash> {
  var clashes = List<Clash>()
  for index, notice in notices {
    clashes.append(notices[index + 1..].filter_map(later => between(notice, later)))
  }

  clashes
}

pub fn Clash.in_words(self) -> Text {
  (a, b) = @notices
  """
    Clash from {@period.in_words()}: {@reason.words}
      line {a.line_number}: {a.text}
      line {b.line_number}: {b.text}
    """
}
