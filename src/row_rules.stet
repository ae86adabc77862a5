// What a write does to a row that already exists, and which such rules are refused.
import ./rules
import ./template { Action }

// A new row is written in the same way whatever these say. With `skip`, an upsert leaves existing
// rows alone.
pub data Rules { skip: Bool = false }

// Why the rules can't be followed. These aren't cases of `Problem`, since a program that gives no
// rules may match all of those.
pub type RuleProblem = | skip_without_upsert

RuleProblem is Shown {
  fn text(self) -> Text {
    match self {
      :skip_without_upsert => "only an upsert can skip existing rows"
    }
  }
}

pub fn read(action: Action, given: Rules) -> Rules {
  claim succeeds == rules.are_good_rules(action, given)
  claim if succeeds { rules.are_standard_rules(result, given) }

  if given.skip and action != :upsert { fail RuleProblem.skip_without_upsert }
  given
}
