# Notes

## Rules that must always hold
1. A border pack counts exactly once in the combined total.
2. No border pack is counted, and no border case is settled, until both countries have signed. So no split by one
   country alone changes which reports are in a border group, or in one that both have ruled distinct from another.
3. An unverified report never establishes a pack, separates two packs, or adds or moves a dot on the map.
4. An exact location is shown only to the person who reported it and to authorized reviewers. Nothing that an
   officer or a tracker is shown of an open season depends on the position of a report that they may not read.
5. A report is verified only by a field officer of its country, and never by its own reporter.
6. Nobody alters what a tracker reported.
7. Whatever is merged or split, the census lists each verified report exactly once. The map has exactly one dot for
   each group in the census, and no others.
8. A pack counted in an open season hangs together by its own verified reports.
9. A split never cuts a link between two samples of one wolf.
10. Two groups that share a wolf never both count, unless a ruling in force was made while they shared it.
11. A season closes only on a census that both countries read and consented to, and never while a split is waiting.
12. Nothing in a closed season ever changes, and nothing shown of it disagrees with the census that it closed on.
13. Once the admin's name or password is replaced, the old ones and their sessions give no access.

## Other rules

### Accounts
- A new `ADMIN_NAME` renames the admin's account, which keeps its id and any appointment. Anyone may then join
  under the old name, as an ordinary account. An empty setting counts as one that isn't set.
- If earlier versions added several admins, the others lose their passwords and sessions. Their names stay taken,
  and `ADMIN_NAME` may choose one of them again.
- Someone who's dismissed loses sight of all reports, even their own. Their reviews and signatures stand.
- No account can be deleted, since the evidence names them.

### Reports
- Anyone appointed may report from either country. A trail that crosses the border is two reports.
- A report's day has to be in its season, and not after today at UTC+2. Its position has to be within
  55–72° N and 4–32° E. A wolf's id is 1 to 32 capital letters, digits and hyphens.
- A note or a ruling's reason takes up to 1,000 characters.
- A wrong report is rejected and filed again.
- Notes may name places, so they're as hidden as positions. A report that the caller may not read gets 404.
- Distances, including a pair's `km`, go by the straight line. At 1,000 km that's 1 km less than over the ground.

### Rulings and signatures
- Ties between anchors, and whether a split's two reports are at one position, are judged to the millimeter.
- A ruling that an earlier version stored covers no wolf.
- A ruling that no longer separates its groups is still in their `rulings`. If both countries signed it, it still
  makes their mergers and splits need both.
- An `unsupported` ruling is listed in its group's `rulings`, and is signed and withdrawn like any other. A new
  ruling is accepted even if it's unsupported from the start, and the reply says so.
- A signature for a pack counts again if its group goes back to the very reports that were signed for. So
  withdrawing from a group, border or not, also ends that country's signatures for every group in the season
  that has since changed.
- A page of pairs goes on after the last pair of the one before. A `from` that isn't from that list gives its first
  page, for rulings too.

### Seasons
- Seasons may overlap. One may be closed before its last day, or with reports pending. The census says how many were.
- Revisions stay below 2^53 for at least a million starts that are each followed by a new revision.
- In a closed season a new split never gets `cannot_split`, since the parts aren't stored. It gets
  `season_closed`, unless `not_verified` or `other_country` comes first, going by the census's groups and not
  their neighbors.
- A closed season's map is drawn from its stored census and its reports. So the grid must never change: that
  would move its dots, and two grids together would show more than either.
- Which positions a closed season's pages show goes by the caller's present appointment.
- Earlier versions stored only a census. In a season that they closed, a group's page is its entry there, its
  neighbors are measured between that census's groups, and a ruling is `in_force` or `contradicted` just if the
  census lists it. A ruling's reach is by today's rule, unless the census took it on one country's signature.
