# Reviews

## 2027-01-08, at 9cf4ab2

One small bug. I saw no wrong count, lost data, panic or exact position shown to the wrong person.

The cases use README.md's days and criteria. Unless one says otherwise, reports are from 2026-01-15, Norwegian,
verified and at longitude 11.0, and Norway's coordinator rules.

### Bug

**1. The reply to a new `same` ruling can say `unsupported` when the ruling is `in_force`.**

- Input: trails of 4 at latitudes 60.0 (A) and 60.08 (B), scent marks at 59.75 (X) and 60.33 (Y), and a Swedish
  scent mark at 60.55. Rule B and X `same`, then split A from B, and then rule X and Y `same`.
- Right answer: the third `POST S/rulings` replies `in_force`. By README.md, the group now has a Swedish
  neighbor, so the split is `unsigned` and cuts nothing. X, A, B and Y are then a chain of neighboring parts.
- The program: replies 201 with `"standing": "unsupported"`. The very next `GET S/rulings` lists that ruling as
  `in_force`. The census is right, but a coordinator who trusts the reply may withdraw a sound ruling.

### For the owner to decide

Each is as README.md or NOTES.md describes, and I saw each happen.

- **Two packs can close as one, with no sign that a split is waiting.** Take README.md's sample, with its total
  of 2, and verify a Swedish scent mark at 60.35. The split becomes `unsigned`, and the one pair doesn't list it.
  Once both countries rule that pair `distinct`, no pairs are left and the season closes with a total of 1. Only
  `S/rulings` shows the split. Deploying this version can do the same to existing splits. Should the census say so?
- **An officer can narrow down a report that they may not read.** Knowing a Swedish mark's place to 5 km, a
  Norwegian officer verified 197 made-up marks around it. After closing, the neighbors on its group's page put it
  in about 200 by 500 m. The only guard is that the coordinators might notice. Do officers need the neighbors?
- **A dot can by chance tell a tracker much more than a square.** A tracker's own mark is at (60.0805, 11.1), and
  the group's one other report, which gets them 404, is at (60.17, 11.1). The dot is at latitude 60.1875. With the
  10 km link, that gives the other's latitude to 85 m. This bears on the open question in NOTES.md.
- **Two packs can print as one dot.** Packs at (60.01, 11.1) and (60.11, 11.1), ruled `distinct`, both get
  `[11.1, 60.0625]`. The yearly map would show fewer packs than the count.
- **A ruling's reason stays readable after its evidence is hidden.** Once a cited report is rejected, the other
  country's coordinator gets 404 for it, but still reads a reason that names its place.
- **Nothing checks a report's country against its position.** A trail and a mark at (60.0, 15.0), well inside
  Sweden, were filed and verified as Norwegian, and counted for Norway with no Swedish signature for the pack.

### What I tried, on the built server

- 3,960 random seasons near the border, against a model written for this review. After each of 180,000 steps I
  compared the census, standings, reaches, refusals, pairs, their pages and the map, and then closed each season.
  Bug 1 came up three times. Nothing else differed, once the model rounded places to the meter as the service does.
- Eight read routes as nine kinds of caller, on an open, a closed and an unknown season.
- The edges of days, positions, criteria, wolves' ids and notes, and false cursors.
- One idempotency key sent eight times at once, and another after a dismissal and a restart. 150 races of a
  review against closing. Three kills under load, which lost no acknowledged write.
- Upgrades from the real builds of 404de3d and ba0c0bc, and rollbacks. ba0c0bc refuses the upgraded data even
  with no split in it, and leaves it unharmed.
- Five layouts of 20,000 reports. A map took at most 0.43 s and a consent 1 s. 100 maps at once all got 200.
