# Notes

## Rules that must always hold
1. A border pack counts exactly once in the combined total.
2. No border pack is counted, and no border case is settled, until both countries have signed. So no split by one
   country alone changes which reports are in a border group, or in one that both have ruled distinct from another.
3. An unverified report never establishes a pack, separates two packs, or adds or moves a dot on the map.
4. An exact location is shown only to the person who reported it and to authorized reviewers. Nothing that an
   officer or a tracker is shown of an open season depends on the position of a report that they may not read.
5. A report is verified only by a field officer of its country, and never by its own reporter.
6. Nobody alters what a tracker reported.
7. Whatever is merged or split, the census lists each verified report exactly once. The map has exactly one dot for
   each group in the census, and no others.
8. A pack counted in an open season hangs together by its own verified reports.
9. A split never cuts a link between two samples of one wolf.
10. Two groups that share a wolf never both count, unless a ruling in force was made while they shared it.
11. A season closes only on a census that both countries read and consented to, and never while a split is waiting.
12. Nothing in a closed season ever changes, and nothing shown of it disagrees with the census that it closed on.
13. Once the admin's name or password is replaced, the old ones and their sessions give no access.

## Other rules
- The admin is wholly trusted, and can appoint their own accounts in both countries, to read every location
  and sign for both. No route changes a password or removes the admin.
- A new `ADMIN_NAME` renames the admin's account, which keeps its id and any appointment. Anyone may then join
  under the old name, as an ordinary account. An empty setting counts as one that isn't set.
- If earlier versions added several admins, the others lose their passwords and sessions. Their names stay taken,
  and `ADMIN_NAME` may choose one of them again.
- A report's authorized reviewers are the officers and coordinators of its country. Once it's verified, so
  are the other country's coordinators.
- A report is in the country that its tracker names and an officer there confirms. There's no map of the border.
- An account can do nothing until the admin appoints it. The admin sees no reports without an appointment.
- Someone who's dismissed loses sight of all reports, even their own. Their reviews and signatures stand.
- Accounts can't be deleted, since the evidence names them.
- Anyone appointed may report from either country. A trail that crosses the border is two reports.
- A report's day has to be in its season, and not after today at UTC+2. Its position has to be within
  55–72° N and 4–32° E. A wolf's id is in capital letters, digits and hyphens.
- A wrong report is rejected and filed again. A later review replaces an earlier one.
- Notes may name places, so they're as hidden as positions. A report that the caller may not read gets 404.
- A pack takes enough wolves and scent marks, by the season's criteria.
- Two neighbors that need a ruling and have none are both unresolved, so the count errs low. They need none if
  both are weak, or if one is, they share no wolf and all their reports are from one country.
- Coordinators can list the pairs that still need a ruling, until the season closes. A page goes on after the
  last pair of the one before, and a `from` that isn't one of that list's gives the first page, as for rulings.
- Both countries' `distinct` ruling can put one country's merger or split out of force, and so give groups other
  ids. If a ruling enters or leaves that state between pages, the list starts over, so that it skips no pair.
- Distances, including a pair's `km`, go by the straight line. At 1,000 km that's 1 km less than over the ground.
- A signed split makes anchors of its two reports, and each report of a part goes to the part's nearest anchor.
  Ties, and whether two reports are at the same position, are judged to the millimeter.
- A split needs both countries if, with no part cut anywhere, either cited report's group would have a neighbor
  with a report from the other country. That holds even if both are weak, or they only share a wolf, and for
  splits that were made earlier in a season that's still open. Either country may make such a split.
- A split that both countries have signed is their ruling that its groups are distinct. So every other split of
  what would be that group uncut then needs both too, even one that was in force before.
- A split waits until it has the signatures that it needs and its reports are verified, or until every country
  that signed it has withdrawn. Another split of the same packs doesn't end that.
- In a closed season a new split never gets `cannot_split`, since the parts aren't stored. It gets
  `season_closed`, unless `not_verified` or `other_country` comes first, going by the census's groups and not
  their neighbors.
- A dot is at the center of the square that its group's middle is in, on a fixed grid of 1/8° of latitude by 1/5°
  of longitude. Everyone gets the same dots, coordinators too, and several groups' dots may coincide.
- A closed season's map is drawn from its stored census and its reports. So the grid must never change: that
  would move its dots, and two grids together would show more than either.
- A group's id is that of its earliest filed report.
- A signature for a pack counts again if its group goes back to the very reports that were signed for. So
  withdrawing from a group, border or not, also ends that country's signatures for every group in the season
  that has since changed.
- Making a ruling signs it for that coordinator's country. Only a country that the case concerns may sign.
- A ruling follows its groups as they grow. It lapses while a report that it cites isn't verified, and
  needs the other country's signature once either group reaches over the border.
- A border ruling applies to reports that are verified after it's signed, unless they make its groups share a wolf
  that it doesn't cover. Otherwise the other country's next say is at closing.
- What a ruling covers is fixed when it's made, and a later signature adds nothing to it. One that no longer
  separates its groups is still in their `rulings`, and still makes their mergers and splits need both countries
  if both signed it.
- A `same` ruling that adds to a border group, or to one that both countries have ruled distinct from another,
  needs both countries, whichever ruling was made first. Either country may make it. Until both have signed,
  its two sides are neighbors again.
- An `unsupported` ruling is listed in its group's `rulings`, and is signed and withdrawn like any other. A new
  ruling is accepted even if it's unsupported from the start, and the reply says so.
- A season's criteria are fixed when it opens, and seasons may overlap.
- A season may be closed before its last day, or with reports pending. The census says how many were.
- A closed season's groups, their neighbors, and its rulings' standings and reaches read for good as they did
  at closing. Positions go by the caller's present appointment.
- A closed census shows everyone who's appointed which reports are grouped.
- Earlier versions stored only a census. In a season that they closed, a group's page is its entry there, its
  neighbors are measured between that census's groups, and a ruling is `in_force` or `contradicted` just if the
  census lists it. A ruling's reach is by today's rule, unless the census took it on one country's signature.
- Any review, ruling or pack signature ends a country's consent to close. A new report or a restart doesn't.
- Starting another build, for an upgrade or a rollback, ends the consents in each open season and gives it a
  new revision, even if the census is as it was. So a coordinator who looked before that has to look again.
- A revision only goes up, unless a backup is restored. A season's first new one after each start skips a random
  count of numbers, up to 2^32. So one that a restore has undone gets `out_of_date`, but for a chance of 1 in 4
  billion. That leaves room below 2^53 for a million starts that are each followed by a new revision.
- Each start saves that count, and the admin's settings. So the service won't start on a disk that takes no writes.
- Quotas, which get 409 `over_quota`: 1,000 seasons, and in each 10,000 reports a person, 20,000 verified
  reports and 20,000 rulings. Of those 1,000 may be splits, withdrawn or not. A note takes 1,000 characters.
