// One person in the visitor's life, as she describes them.
import json { Json }

pub type PersonId = Int

pub const visitor_id = 0

// How someone is related to the visitor.
pub table Relation | label: Str            | is_partner: Bool | must_be_adult: Bool {
  visitor          | "You"                 | false            | true
  spouse           | "Spouse"              | true             | true
  partner          | "Unmarried partner"   | true             | true
  child            | "Child or stepchild"  | false            | false
  parent           | "Parent"              | false            | true
  relative         | "Other relative"      | false            | false
  unrelated        | "Housemate or friend" | false            | false
}

pub table Age | label: Str    | is_adult: Bool {
  child       | "Under 14"    | false
  teen        | "14 to 17"    | false
  adult       | "18 to 64"    | true
  senior      | "65 or older" | true
}

pub data Person {
  key id: PersonId = visitor_id,
  name: Text,
  relation: Relation,
  age: Age = :adult,
  lives_here: Bool = true,
  shares_meals: Bool = false,
  depends_on: PersonId? = none,
}

pub Relation is Json
pub Age is Json
pub Person is Json

pub fn Person.is_visitor(self) -> Bool { @id == visitor_id }

// Someone who lives elsewhere isn't at the table, even if they were ticked before they moved out.
pub fn Person.is_at_table(self) -> Bool { @is_visitor() or (@lives_here and @shares_meals) }
