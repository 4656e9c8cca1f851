// Which of a household's costs each program takes off the income.
import ./answers { Answers }
import ./household { Household }
import ./membership
import ./person { Person }
import ./programs { Program }
import ./range { Cents }
import ./sources { Kind, Source }

pub const kinds = [Kind.rent, :care, :medical]

// The most that comes off for all of the rent, for one child's care, or for one person's bills.
pub table cap(program: Program, kind: Kind) -> Cents {
  :pantry            | :rent    => 40_000
  :roof              | :rent    => 70_000
  :pantry or :roof   | :care    => 30_000
  :boost             | :care    => 40_000
  :pantry or :warmth | :medical => 20_000
  :clinic            | :medical => 25_000
  _                  | _        => 0
}

pub fn kinds_for(program: Program) -> List<Kind> { kinds.filter(it => cap(program, it) > 0) }

// Only the part of the rent that's over this comes off.
pub table rent_floor(program: Program) -> Cents {
  :pantry => 60_000
  :roof   => 50_000
  else    => 0
}

pub fn is_for_seniors(program: Program, kind: Kind) -> Bool {
  kind == :medical and program is :pantry | :warmth
}

// What a program does with one cost.
pub type Treatment = allowed | exempt_kind | outsider | under_65 | paid_within

pub fn treatment(program: Program, members: [Person], said: Answers, cost: Source) -> Treatment {
  // "How we counted" gives the right reason for each cost that a program doesn't allow.
  claim every home: Household {
    if members == home.people.filter(someone => membership.belongs(program, home, someone))
        and sources.cost_can_exist(home, cost) {
      result == should_treat(program, home, said, cost)
    }
  }

  if cap(program, cost.kind) == 0 { return :exempt_kind }
  owner = members.first_where(it => it.id == cost.person) else return :outsider
  if is_for_seniors(program, cost.kind) and owner.age != :senior { return :under_65 }
  if members.any(it => said.party(cost) == it.id) { :paid_within } else { :allowed }
}

pub fn allowed(program: Program, home: Household, said: Answers) -> List<Source> {
  // It allows every cost that it should, once, and no other.
  claim result.all(it => it.kind.is_cost)
  claim sources.has_no_repeats(result)
  claim every cost: Source {
    result.has(cost)
      == (sources.cost_can_exist(home, cost)
        and should_treat(program, home, said, cost) == :allowed)
  }

  members = membership.members(program, home)
  sources.costs(home).filter(cost => treatment(program, members, said, cost) == :allowed)
}

// This says what README.md does. The code is checked against it, so it shares none of that.
pub spec fn should_treat(
  program: Program,
  home: Household,
  said: Answers,
  cost: Source,
) -> Treatment {
  is_member = any someone in home.people {
    someone.id == cost.person and membership.belongs(program, home, someone)
  }

  is_paid_to_member = any someone in home.people {
    said.party(cost) == someone.id and membership.belongs(program, home, someone)
  }

  is_senior = home.people.any(it => it.id == cost.person and it.age == :senior)
  match (program, cost.kind) {
    (:warmth | :clinic | :boost | :fare, :rent) => :exempt_kind
    (:warmth | :clinic | :fare, :care) | (:roof | :boost | :fare, :medical) => :exempt_kind
    _ if not is_member => :outsider
    (:pantry | :warmth, :medical) if not is_senior => :under_65
    _ if is_paid_to_member => :paid_within
    else => :allowed
  }
}
