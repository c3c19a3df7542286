// Two neighbors that need a ruling, and have none in force to separate them.
import json { Json }
import ./people { Reach }

pub data Pair is Json {
  first_group: Text,  // the lower id
  second_group: Text,
  reach: Reach,  // of a `distinct` ruling on them
  km: Int,       // between their nearest two reports
  shared_wolves: List<Text>,
  rulings: List<Text>,  // the unsigned ones that cite a report in each
}
