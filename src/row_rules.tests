test "a problem says what's wrong, and where" {
  messages: List<(RuleProblem, Text)> = [
    (:skip_without_upsert, "only an upsert can skip existing rows"),
    (:skip_with_rule("n"), `existing rows are skipped, so "n" can't have a rule`),
    (:rule_on_insert("n"), `an insert changes no existing row, so "n" can't have a rule`),
    (:rule_on_key("id"), `the key column "id" can't have a rule`),
    (:repeated_rule("n"), `the column "n" has two rules`),
    (:only_kept(7, "n"), `row 7 has nothing to update, since "n" is kept`),
  ]

  for (problem, message) in messages { expect "{problem}" == message }
}
