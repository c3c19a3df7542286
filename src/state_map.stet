// How a season's census becomes its map.
part of state

// A dot for each pack, and then for each unresolved group.
pub fn State.dots(self, season_id: Str) -> List<Dot> {
  claim succeeds == @seasons.has(season_id)
  claim if succeeds and @shown_census(season_id) returns listed {
    identical(result, @dots_for(season_id, listed))
      and result.size == listed.packs.size + listed.unresolved.size
      and every at, entry in listed.packs + listed.unresolved {
        result[at].label.describes(entry) and result[at].label.is_pack == (at < listed.packs.size)
      }
  }

  @dots_for(season_id, @shown_census(season_id))
}

fn State.dots_for(self, season_id: Str, census: Census) -> List<Dot> {
  census.packs.map(entry => @dot(season_id, entry, is_pack: true))
    + census.unresolved.map(entry => @dot(season_id, entry, is_pack: false))
}

fn State.dot(self, season_id: Str, entry: Entry, is_pack: Bool) -> Dot {
  positions = entry.evidence.map(item => {
    report = @reports.get((season_id, item.id)) else panic("reports are never removed")
    report.observation.position
  })

  Dot(entry, is_pack, positions)
}

// A census lists only verified reports, and so has the same map whatever others there are. With
// `unverified_reports_change_nothing`, this means that none of those adds or moves a dot.
pub proof fn unverified_reports_move_no_dot(a: State, b: State, season_id: Str, census: Census) {
  require a.agrees_on(season_id, b)
  require every item in census.exhibits() { a.is_verified(season_id, item.id) }
  claim if a.dots_for(season_id, census) returns first
      and b.dots_for(season_id, census) returns second {
    identical(first, second)
  }

  prove every entry in census.packs + census.unresolved {
    every is_pack: Bool {
      if a.dot(season_id, entry, is_pack) returns first
          and b.dot(season_id, entry, is_pack) returns second {
        identical(first, second)
      }
    }
  } by {
    same_dot(a, b, season_id, entry, is_pack)
  }
}
