import system { FakeLog, FakeStdout }

test "the sync prints what README.md shows" {
  var stdout = FakeStdout.new()
  code = with Console = edit stdout, Log = FakeLog.new() { main() }
  expect code == 0
  expect stdout.out.utf8_lossy()
    == `insert into "member" as target ("created", "id", "name", "revision", "visits")`
      + ` values ($1, $2, $3, $4, $5), ($6, $7, $8, $9, $10) on conflict ("id") do update`
      + ` set "name" = excluded."name", "revision" = excluded."revision",`
      + ` "visits" = coalesce(target."visits" + excluded."visits", target."visits", excluded."visits")`
      + ` where (target."revision" is null or target."revision" < excluded."revision")`
      + "\n"
}
