// How a season's census becomes its map.
part of state

// A dot for each pack, and then for each unresolved group.
pub fn State.dots(self, season_id: Str) -> List<Dot> {
  census = @shown_census(season_id)
  census.packs.map(entry => @dot(season_id, entry, is_pack: true))
    + census.unresolved.map(entry => @dot(season_id, entry, is_pack: false))
}

fn State.dot(self, season_id: Str, entry: Entry, is_pack: Bool) -> Dot {
  positions = entry.evidence.map(item => {
    report = @reports.get((season_id, item.id)) else panic("reports are never removed")
    report.observation.position
  })

  Dot(entry, is_pack, positions)
}
