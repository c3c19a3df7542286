# Notes

## Open questions
SPEC.md is silent on these. Each has the answer that the service uses until the owner gives another.

- **Who is an authorized reviewer?** The officers and coordinators of the country where a report was
  made. Once it's verified, so are the other country's coordinators, who answer for the combined count.
- **What makes a group a pack?** Enough wolves and scent marks, by the season's criteria.
- **Do two neighbors count while nobody has ruled on them?** No. Both are listed as unresolved, though
  they may well hold one pack between them, so the count errs low.
- **Who closes a season?** Both countries, since it's final and fixes the count for both.
- **Can coordinators split a group?** No, they only rule between groups. Two packs that the criteria
  chain together count as one.
- **Which country is a report in?** The one that its tracker names and an officer there confirms. The
  service has no map of the border.

## Rules that must always hold
1. A border pack counts exactly once in the combined total.
2. No border pack is counted, and no border case is settled, until both countries have signed.
3. An unverified report never establishes a pack, and never separates two packs.
4. An exact location is shown only to the person who reported it and to authorized reviewers.
5. A report is verified only by a field officer of its country, and never by its own reporter.
6. Nobody alters what a tracker reported, and nothing in a closed season ever changes.
