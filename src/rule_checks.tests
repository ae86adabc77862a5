test "a problem says what's wrong, and where" {
  messages: List<(RuleProblem, Text)> = [
    (:skip_without_upsert, "only an upsert can skip existing rows"),
    (:skip_with_rule("n"), `existing rows are skipped, so "n" can't have a rule`),
    (:rule_on_insert("n"), `an insert changes no existing row, so "n" can't have a rule`),
    (:rule_on_key("id"), `the key column "id" can't have a rule`),
    (:rule_on_version("v"), `the version column "v" can't have another rule`),
    (:repeated_rule("n"), `the column "n" has two rules`),
    (:version_in_key("id"), `the key column "id" can't be the version`),
    (:missing_version(7, "v"), `row 7 lacks the version column "v"`),
    (:null_version(7, "v"), `row 7 has a null in the version column "v"`),
    (:only_kept(7, "n"), `row 7 has nothing to update, since "n" is kept`),
  ]

  for (problem, message) in messages { expect "{problem}" == message }
}
