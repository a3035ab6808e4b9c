// The second stage of a poster: adds ways by other lines and on foot to a draft. Any line's notice
// may change a way, so the draft's entries have to be cut again, by the district's spells.
import ./district { Spell }
import ./draft { Draft }
import ./entry { Entry, add_entry, windows_of }
import ./network { Route, Station }
import ./other_ways { Outlook }
import ./poster_proofs { is_covered, is_made_from }
import ./search { Search }
import ./timeline { Timeline }
import ./window { are_in_order }

// Returns a search from the station for each spell, which all of its routes share. A spell has none
// if no draft has advice in it.
pub fn searches_from(station: Station, drafts: [Draft], spells: [Spell]) -> List<Search?> {
  spells.map(spell => {
    if drafts.any(draft => has_advice_in(spell, draft)) {
      Search.new(spell.chart, station)
    } else {
      none
    }
  })
}

fn has_advice_in(spell: Spell, draft: Draft) -> Bool {
  draft.entries.any(
    entry => entry.window.overlap(spell.window) is not none and not entry.report.advice().is_empty()
  )
}

// Cuts the draft's entries where spells end, adds each spell's ways, and joins those that then say
// the same. `searches` is the result of `searches_from`.
pub fn with_ways(
  draft: Draft,
  timelines: [Timeline],
  spells: [Spell],
  searches: [Search?],
) -> List<Entry> {
  proved require searches.size == spells.size and every at, found in searches {
    if found is some(search) { search.chart.transit == spells[at].chart.transit }
  }

  claim every entry in result { is_made_from(entry, draft, timelines, spells) }
  claim every source in draft.entries { is_covered(source, spells, result) }
  spec is_ordered =
    are_in_order(windows_of(draft.entries)) and are_in_order(spells.map(spell => spell.window))
  claim if is_ordered { are_in_order(windows_of(result)) }

  ahead = route_number(draft.route, timelines)
  back = route_number(draft.route.reversed(), timelines)
  var entries = List<Entry>()
  for index, entry in draft.entries {
    invariant every made in entries { is_made_from(made, draft, timelines, spells) }
    invariant every done in draft.entries[..index] { is_covered(done, spells, entries) }
    invariant if is_ordered {
      are_in_order(windows_of(entries)) and every made in entries {
        every later in draft.entries[index..] { made.window.end <= later.window.start }
      }
    }

    for at, spell in spells {
      invariant every made in entries { is_made_from(made, draft, timelines, spells) }
      invariant every done in draft.entries[..index] { is_covered(done, spells, entries) }
      invariant is_covered(entry, spells[..at], entries)
      invariant if is_ordered {
        are_in_order(windows_of(entries)) and every made in entries {
          made.window.end <= entry.window.end
            and (made.window.end <= entry.window.start
              or every later in spells[at..] { made.window.end <= later.window.start })
        }
      }

      window = entry.window.overlap(spell.window) else continue
      trains = spell.chart.transit.trains
      outlook = Outlook {
        ahead: trains[ahead],
        back: trains[back],
        chart: spell.chart,
        from_here: searches[at],
      }

      add_entry(edit entries, Entry { window, report: other_ways.add(entry.report, outlook) })
    }
  }

  entries
}

// Timelines and a spell's trains are both in the order of the network's routes.
fn route_number(route: Route, timelines: [Timeline]) -> Size {
  timelines.find_where(timeline => timeline.route == route) else panic("every route has a timeline")
}
