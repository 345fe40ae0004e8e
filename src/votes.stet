// What's written on a ballot.
import json { Json }

pub table Side | label: Str {
  yes          | "Yes"
  no           | "No"
}

pub type Bonus = Int where 0 <= it <= 20, "Choose from 0 to 20 bonus votes."

// One ordinary vote, and the bonus votes that go with it.
pub data Vote { side: Side, bonus: Bonus }

pub Vote is Json
