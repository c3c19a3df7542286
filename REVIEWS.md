# Reviews

## 2027-01-08, at 9cf4ab2

One small bug. I saw no wrong count, lost data, panic or exact position shown to the wrong person.

The cases use README.md's days and criteria. Unless one says otherwise, reports are from 2026-01-15, Norwegian,
verified and at longitude 11.0, and Norway's coordinator rules.

### Bug

**1. The reply to a new `same` ruling can say `unsupported` when the ruling is `in_force`.**

- Input: trails of 4 at latitudes 60.0 (A) and 60.08 (B), scent marks at 59.75 (X) and 60.33 (Y), and a Swedish
  scent mark at 60.55. Rule B and X `same`, then split A from B, and then rule X and Y `same`.
- Right answer: the third `POST S/rulings` replies `in_force`. By README.md, the group now has a Swedish
  neighbor, so the split is `unsigned` and cuts nothing. X, A, B and Y are then a chain of neighboring parts.
- The program: replies 201 with `"standing": "unsupported"`. The very next `GET S/rulings` lists that ruling as
  `in_force`. The census is right, but a coordinator who trusts the reply may withdraw a sound ruling.

### For the owner to decide

Each is as README.md or NOTES.md describes, and I saw each happen.

- **Two packs can close as one, with no sign that a split is waiting.** Take README.md's sample, with its total
  of 2, and verify a Swedish scent mark at 60.35. The split becomes `unsigned`, and the one pair doesn't list it.
  Once both countries rule that pair `distinct`, no pairs are left and the season closes with a total of 1. Only
  `S/rulings` shows the split. Deploying this version can do the same to existing splits. Should the census say so?
- **An officer can narrow down a report that they may not read.** Knowing a Swedish mark's place to 5 km, a
  Norwegian officer verified 197 made-up marks around it. After closing, the neighbors on its group's page put it
  in about 200 by 500 m. The only guard is that the coordinators might notice. Do officers need the neighbors?
- **A dot can by chance tell a tracker much more than a square.** A tracker's own mark is at (60.0805, 11.1), and
  the group's one other report, which gets them 404, is at (60.17, 11.1). The dot is at latitude 60.1875. With the
  10 km link, that gives the other's latitude to 85 m. This bears on the open question in NOTES.md.
- **Two packs can print as one dot.** Packs at (60.01, 11.1) and (60.11, 11.1), ruled `distinct`, both get
  `[11.1, 60.0625]`. The yearly map would show fewer packs than the count.
- **A ruling's reason stays readable after its evidence is hidden.** Once a cited report is rejected, the other
  country's coordinator gets 404 for it, but still reads a reason that names its place.
- **Nothing checks a report's country against its position.** A trail and a mark at (60.0, 15.0), well inside
  Sweden, were filed and verified as Norwegian, and counted for Norway with no Swedish signature for the pack.

### What I tried, on the built server

- 3,960 random seasons near the border, against a model written for this review. After each of 180,000 steps I
  compared the census, standings, reaches, refusals, pairs, their pages and the map, and then closed each season.
  Bug 1 came up three times. Nothing else differed, once the model rounded places to the meter as the service does.
- Eight read routes as nine kinds of caller, on an open, a closed and an unknown season.
- The edges of days, positions, criteria, wolves' ids and notes, and false cursors.
- One idempotency key sent eight times at once, and another after a dismissal and a restart. 150 races of a
  review against closing. Three kills under load, which lost no acknowledged write.
- Upgrades from the real builds of 404de3d and ba0c0bc, and rollbacks. ba0c0bc refuses the upgraded data even
  with no split in it, and leaves it unharmed.
- Five layouts of 20,000 reports. A map took at most 0.43 s and a consent 1 s. 100 maps at once all got 200.

## 2027-01-08, a second review, at 786549b

One narrow bug, which takes a restore from a backup. The code is as the first review found it, so its bug and gaps
still stand. The cases have the same defaults as above.

### Bug

**1. After a restore from a backup, a season can close on a census that one country never saw.**

- Input: verify a trail of 4 at latitude 60.0, and leave scent marks at 60.0 and 65.0 pending. Stop the server, copy
  its data and start it. Verify the mark at 60.0, and have Norway read the census: revision 2, total 1. Stop the
  server, put the copy back and start the same build. Verify the mark at 65.0. Sweden reads the census and consents.
  Norway then consents to the revision that it read, 2.
- Right answer: Norway gets 409 `out_of_date`. By rule 9 in NOTES.md, a season closes only on a census that both
  countries consented to, and README.md says that the census can't change within a revision.
- The program: calls the new census revision 2 as well, takes Norway's consent, and closes the season for good with
  a total of 0. It's narrow, since the restored season has to be at just the revision that Norway read.

### For the owner to decide

I saw each happen. Each is documented, or is the server library's way, or is something that an owner could want.

- **A ruling on one stray mark can let a border pack count twice.** Every latitude is 60.0. Norway has samples of
  G1, G2 and G3 and a scent mark, at longitude 11.7. Both countries rule them `distinct` from a lone Swedish mark at
  12.2. Sweden then verifies marks at 12.35 and 12.5, and samples of the same three wolves at 12.65, which is 53 km
  from the first. The total is 2, with no obstacle and no pair, and the season closes so. NOTES.md says that a ruling
  covers later reports. Should it, once the two groups come to share wolves?
- **A leaked password can't be revoked for the admin,** who can appoint themselves to read every location. After a
  restart with a new `ADMIN_PASSWORD`, the old one still works, the new one gets 401, and the log says nothing of it.
  With a new `ADMIN_NAME` too, the old admin's session still works.
- **The same evidence twice can make a pack.** With `min_scent_marks` of 2, one mark that's filed and verified twice
  did. So did one wolf written as `G17-26`, `G17-026` and `G1726`, with a mark. Only the officers guard against it.
- **Data that's cut short after a crash opens as if it were whole.** After a kill, I cut the journal in half, as a
  broken copy would. The server started with 100 of 200 reports, and a closed season was open again. It logged only
  that 74 bytes were removed. After a clean stop, it refuses such data. README.md doesn't say how to take a backup.
- **One country can use up the other's splits.** After Norway made and withdrew one split 1,000 times, Sweden's first
  got 409 `over_quota`, and nothing frees that quota.
- **A ruling that's sent twice has to be withdrawn twice.** Without an idempotency key it's stored twice, and
  withdrawing one left both packs counted.
- **An officer can undo another's rejection without trace in the report.** The second review replaced the first and
  its note, "A dog.", and the group became a pack.
- **The last page of pairs isn't always the end.** If a ruling on that page regroups the season, there's no `next`
  to start the list over. That left pairs in 44 of 2,700 seasons. Coordinators should read it until it's empty.

### What I tried, on the built server

- Upgrades from the real builds of 1a21f53, 480f767 and 875edfe, with 800 random seasons each. Every closed census,
  group page and ruling read as it had, each map had its census's groups, and no consent outlasted the upgrade.
- 2,700 random seasons with 52,000 rulings, most of them splits. Each reply matched the next `GET`. No new ruling
  by one country changed a border group or one that both had ruled distinct, or raised the other's count.
- A journal that was cut, emptied, altered or removed, data reached by a link or replaced while in use, a second
  server on it, a limit on file size, and 64 MB of memory. Under those two limits no acknowledged report was lost,
  and a withdrawal and a dismissal still worked.
- Odd JSON, paths and names, ids from another season, one key in two seasons, years from 0000 to 9999, and a
  coordinator who changes country. Cursors named no hidden report, and the log had no position or note.
- 20,000 verified reports that are all neighbors, with 19,991 rulings, of which 999 were splits. A consent took under
  3 s. Nine crowds that just fail to link, merged and split, took 2 s a request.
- Twelve callers who reviewed, split, signed and read a season of 20,000 reports for a minute. None was refused.
