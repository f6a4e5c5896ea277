// The player's rules for which baskets may clip on to a loop.
import ./cargo { Cargo }

pub table Rule | title: Str {
  always       | "always"
  if_it_lifts  | "if it lifts"
  for_shopping | "for shopping"
  for_bread    | "for bread"
  barred       | "never"
}

// The rules that make sense for a cargo, in the order that the player steps through them.
fn choices(cargo: Cargo) -> List<Rule> {
  if cargo.is_shopping() {
    [:always, :if_it_lifts, :barred]
  } else {
    [:always, :for_shopping, :for_bread, :barred]
  }
}

table first_rule(cargo: Cargo) -> Rule {
  :bread or :milk or :potatoes or :laundry => :always
  :jars or :water                          => :for_shopping
}

// Whether a counterweight under this rule may clip on to move this shopping.
pub table may_help(rule: Rule, shopping: Cargo) -> Bool {
  :always or :for_shopping | _      => true
  :for_bread               | :bread => true
  _                        | _      => false
}

pub type Rules { changed: Map<Cargo, Rule> = Map() }
  // Each cargo has a rule that makes sense for it.
  claim every cargo, rule in @changed {
    if cargo.is_shopping() {
      rule is not :for_shopping | :for_bread
    } else {
      rule is not :if_it_lifts
    }
  }

pub fn Rules.new() -> Rules { Rules {} }

pub fn Rules.on(self, cargo: Cargo) -> Rule { @changed.get(cargo) else first_rule(cargo) }

pub fn Rules.allow(self, cargo: Cargo) -> Bool { @on(cargo) is not :barred }

// Moves a cargo on to its next rule.
pub fn Rules.step(edit self, cargo: Cargo) {
  options = choices(cargo)
  at = options.find(@on(cargo)) else panic("a cargo's rule is one of its choices")
  @changed[cargo] = options[(at + 1) % options.size]
}

test "stepping goes through each of a cargo's rules, and leaves the others alone" {
  cargo = each(Cargo.all)
  var rules = Rules.new(), seen = Set<Rule>()
  for _ in choices(cargo) {
    rules.step(cargo)
    seen.add(rules.on(cargo))
    expect Cargo.all.all(other => other == cargo or rules.on(other) == first_rule(other))
  }

  expect seen == Set.of(choices(cargo)) and rules.on(cargo) == first_rule(cargo)
}
