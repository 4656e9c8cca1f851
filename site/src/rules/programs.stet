// The six programs, which are all made up. Sums in the tables are dollars a month.
import ./range { Cents }

pub table Program | title: Str     | helps_with: Str {
  pantry          | "Full Pantry"  | "Groceries"
  warmth          | "Warm Home"    | "Energy bills"
  clinic          | "Clinic Card"  | "Doctors and medicine"
  roof            | "Steady Roof"  | "Housing costs"
  boost           | "Family Boost" | "Cash for basics"
  fare            | "Fair Fare"    | "Buses and trains"
}

// A sum for a household of one, and what each further person adds to it.
pub data Scale { first: u16, further: u16 }

pub fn Scale.for_size(self, size: Int) -> Cents {
  (Int(@first) + Int(@further) * max(size - 1, 0)) * 100
}

pub table income_limit(program: Program) -> Scale {
  :pantry => Scale { first: 1680, further: 590 }
  :warmth => Scale { first: 1960, further: 610 }
  :clinic => Scale { first: 1790, further: 640 }
  :roof   => Scale { first: 1830, further: 310 }
  :boost  => Scale { first: 1120, further: 410 }
  :fare   => Scale { first: 2540, further: 880 }
}

pub table worth(program: Program) -> Scale {
  :pantry => Scale { first: 180, further: 95 }
  :warmth => Scale { first: 55, further: 10 }
  :clinic => Scale { first: 120, further: 60 }
  :roof   => Scale { first: 310, further: 45 }
  :boost  => Scale { first: 150, further: 85 }
  :fare   => Scale { first: 48, further: 48 }
}

// The next two repeat README.md's figures on purpose, since the tables above are checked against
// them.
pub spec fn published_limit(program: Program, size: Int) -> Int {
  extra = size - 1
  100 * match program {
    :pantry => 1680 + 590 * extra
    :warmth => 1960 + 610 * extra
    :clinic => 1790 + 640 * extra
    :roof => 1830 + 310 * extra
    :boost => 1120 + 410 * extra
    :fare => 2540 + 880 * extra
  }
}

pub spec fn published_worth(program: Program, size: Int) -> Int {
  extra = size - 1
  100 * match program {
    :pantry => 180 + 95 * extra
    :warmth => 55 + 10 * extra
    :clinic => 120 + 60 * extra
    :roof => 310 + 45 * extra
    :boost => 150 + 85 * extra
    :fare => 48 + 48 * extra
  }
}

expect income_limit(:pantry).for_size(1) == 168_000
expect income_limit(:pantry).for_size(4) == 345_000
