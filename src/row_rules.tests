test "a problem says what's wrong, and where" {
  messages: List<(RuleProblem, Text)> = [
    (:skip_without_upsert, "only an upsert can skip existing rows"),
  ]

  for (problem, message) in messages { expect "{problem}" == message }
}
