// Connects a test to a real Postgres, and sends it statements. Each file that uses this has to
// provide the network itself, since a helper's `with` doesn't reach the closure that it's given.
import bulkwrite { Action, Column, Plan, Rules, Statement, Value }
import codec
import sql { Sql }
import server/db
import server/test_db
import ../helpers { planned }

pub type Postgres { database: db.Database }

// Runs `f` with an empty database.
pub fn connect(f: fn(Postgres)) {
  test_db.connect(f: database => {
    pg = Postgres { database }
    pg.execute(create_run)
    f(pg)
  })
}

pub fn Postgres.execute(self, text: Str) {
  with db.Db = @database { _ = db.execute(db.unchecked(sql.any_sql(text))) }
}

pub fn Postgres.select(self, query: Str) -> List<Text> {
  with db.Db = @database { db.all<Text>(db.unchecked(sql.any_sql(query))) }
}

pub type Sender = as_written | in_pieces

pub fn Postgres.send(self, sender: Sender, statement: Statement) {
  match sender {
    :as_written => @run(statement.text, statement.values)
    :in_pieces => with db.Db = @database { db.transaction(tx => send_pieces(edit tx, statement)) }
  }
}

pub fn Postgres.send_all(self, sender: Sender, plan: Plan) {
  for statement in plan.statements() { @send(sender, statement) }
}

// Makes the table for one example. It's always `t`, so each run of a test can only have one.
pub fn Postgres.create_example(self, columns: Str, rows: Str) {
  @execute("create table t ({columns})")
  @execute("insert into t values {rows}")
}

// Returns the example's rows after the write. Its key is each record's first column.
pub fn Postgres.written(
  self,
  sender: Sender,
  action: Action,
  existing: Rules,
  records: [List<Column>],
  leave_out_needless: Bool = false,
) -> Text {
  plan = planned(action, :postgres, records, existing, leave_out_needless: leave_out_needless)
  @send_all(sender, plan)
  @select("select t::text from t order by t").join(" ")
}

// This is README.md's recipe for server/db.
fn send_pieces(edit tx: db.Tx, statement: Statement) {
  var query: Sql = ""
  for at, piece in statement.pieces() {
    query.add(sql.any_sql(piece))
    if statement.values.get(at) is some(value) { query.add("{value}") }
  }

  tx.execute(db.unchecked(query))
}

// Runs a statement exactly as it's written, and leaves its parameters' types to Postgres, as libpq
// does. server/db can't do that itself, since it writes its own placeholders.
pub fn Postgres.run(self, text: Str, values: [Value]) {
  with db.Db = @database {
    _ = db.execute(db.unchecked("select run({text}, {values.map(as_argument)}::text[])"))
  }
}

// A prepared statement outlives a refusal, so this first clears any that's left.
const create_run = """
  create function run(statement text, arguments text[]) returns void language plpgsql as $$
  begin
    if exists (select from pg_prepared_statements where name = 'planned') then
      deallocate planned;
    end if;
    execute 'prepare planned as ' || statement;
    execute 'execute planned' || coalesce(
      (select '(' || string_agg(quote_nullable(argument), ', ' order by position) || ')'
        from unnest(arguments) with ordinality as given (argument, position)),
      '');
  end $$
  """

pub fn as_argument(value: Value) -> Text? {
  match value {
    :null | :null_of(_) => none
    :bool(flag) => "{flag}"
    :int(number) => "{number}"
    :float(number) => "{number}"
    :text(text) | :decimal(text) => text
    :bytes(bytes) => `\x` + codec.hex(bytes)
    :time(moment) => sql.time_text(moment)
    :interval(span) => sql.interval_text(span)
  }
}
