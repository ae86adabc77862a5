// Turns checked records into a plan. It measures them, finds any that are replaced, packs the rest
// into batches, and makes a statement of each batch.
import ./input { Record }
import ./jobs { Job }
import ./kinds
import ./measures { Measures }
import ./needless
import ./packing { Batch, Limits, Row }
import ./specs/promises
import ./statements { Plan, Statement }
import ./writer/template

pub fn plan(job: Job, records: [Record], limits: Limits, leave_out_needless: Bool) -> Plan {
  // Each record is listed once, and is only reported if it doesn't fit alone.
  claim every row in 0..records.size { result.times_listed(row) == 1 }
  claim every large in result.too_large {
    large.row < records.size
      and promises.is_rightly_reported(large, job, records[large.row], limits)
  }

  claim every made in result.statements_that_fit {
    made.replaces.is_sorted() and every row in made.replaces {
      leave_out_needless
        and row < records.size
        and promises.fits_alone(job, records[row], limits)
        and any later in made.rows {
          row < later < records.size and needless.overwrites(job, records[later], records[row])
        }
    }
  }

  claim every made in result.statements_that_fit { made.is_within(limits) }
  claim every made in result.statements_that_fit { promises.is_rightly_counted(made, job) }

  claim every made in result.statements_that_fit { statements.has_just_its_records(made, records) }
  claim every made in result.statements_that_fit { promises.has_right_text(made, job) }

  claim if promises.forbids_mixed_kinds(job.action, job.dialect) {
    every made in result.statements_that_fit { promises.mixes_no_kinds(made) }
  }

  // If every record has the version, so does every statement.
  claim if job.version is some(version) and every record in records { record.names.has(version) } {
    every made in result.statements_that_fit { made.columns.has(version) }
  }

  claim keeps_key_order(result.statements_that_fit, records)
  claim has_keyless_last(result.statements_that_fit, records)

  measured = Measures.new(job, records)
  fits = measured.costs.map(cost => cost.fits_alone(limits))
  replacers = if leave_out_needless {
    needless.replacers(job, records, fits)
  } else {
    List<Size?>.filled(records.size, none)
  }

  rows = rows_to_pack(job, records, measured, fits, replacers)
  packed = packing.pack(rows, limits, template.max_rows(job))

  proof batches_are_of_records(packed.batches, rows, job, records, limits)

  statements_that_fit = statements.of_batches(job, records, measured, packed.batches, replacers)
  too_large = packed.too_large.map(row => statements.too_large(row, rows[row].cost))

  // What `pack` claims of its batches and its reports holds of these too.
  proof listed_as_packed(statements_that_fit, packed.batches, replacers)
  proof ordered_as_packed(statements_that_fit, packed.batches, replacers, rows, records)
  prove every row in 0..records.size {
    too_large.count(large => large.row == row) == packed.too_large.count_of(row)
  }

  Plan { statements_that_fit, too_large }
}

fn rows_to_pack(
  job: Job,
  records: [Record],
  measured: Measures,
  fits: [Bool],
  replacers: [Size?],
) -> List<Row> {
  proved require measured.are_of(job, records)
  proved require fits.size == records.size and replacers.size == records.size
  claim are_rows_of(result, job, records)
  claim every n, row in result { row.is_replaced == (replacers[n] is not none) }

  groups = if kinds.must_be_apart(job) {
    are_sent = List.filled_by(records.size, n => fits[n] and replacers[n] is none)
    kinds.split_shapes(records, measured.shapes, are_sent)
  } else {
    measured.shapes
  }

  List.filled_by(records.size, n => Row {
    group: groups[n],
    key: records[n].key,
    cost: measured.costs[n],
    is_replaced: replacers[n] is not none,
  })
}

// The claims above are written in these terms.

spec fn keeps_key_order(made: [Statement], records: [Record]) -> Bool {
  every a, first in made {
    every b, second in made {
      every i in first.rows {
        every j in second.rows {
          if i < j < records.size
              and records[i].key is not none
              and records[i].key == records[j].key {
            a < b
          }
        }
      }
    }
  }
}

spec fn has_keyless_last(made: [Statement], records: [Record]) -> Bool {
  every a, first in made {
    every b, second in made {
      every i in first.rows {
        every j in second.rows {
          if i < records.size
              and j < records.size
              and records[i].key is not none
              and records[j].key is none {
            a < b
          }
        }
      }
    }
  }
}

spec fn are_rows_of(rows: [Row], job: Job, records: [Record]) -> Bool {
  rows.size == records.size
    and (every n, row in rows {
      row.key == records[n].key and measures.is_cost_of(row.cost, job, records[n])
    })
    and every i, first in rows {
      every j, second in rows {
        if first.group == second.group { statements.can_share(job, records[i], records[j]) }
      }
    }
}

proof fn batches_are_of_records(
  batches: [Batch],
  rows: [Row],
  job: Job,
  records: [Record],
  limits: Limits,
) {
  require are_rows_of(rows, job, records)
  require every batch in batches { packing.is_sound(batch, rows, limits) }
  claim every batch in batches { statements.is_batch_of(batch, job, records) } by {
    rows_add_up(batch.rows, rows, records, records[batch.rows[0]].names.size)
  }
}

proof fn rows_add_up(numbers: [Size], rows: [Row], records: [Record], width: Int) {
  require rows.size == records.size
  require every n in numbers {
    n < rows.size
      and records[n].values.size == width
      and rows[n].cost.parameters == width
      and rows[n].cost.bytes == promises.row_bytes(records[n].values)
  }

  spec values = numbers.flat_map(row => records[row].values)
  claim numbers.sum(n => rows[n].cost.parameters) == values.size
  claim numbers.sum(n => rows[n].cost.bytes)
    == numbers.size * (2 + 24 * width) + values.sum(value => promises.value_bytes(value))

  if numbers.size > 0 {
    rows_add_up(numbers[..numbers.size - 1], rows, records, width)
  }
}

// The statements hold each record as often as the batches did. They list it as replaced as often as
// the batches held its replacer, and only beside that replacer.
proof fn listed_as_packed(made: [Statement], batches: [Batch], replacers: [Size?]) {
  require statements.stand_for(made, batches, replacers)
  claim every row in 0..replacers.size {
    made.sum(one => one.rows.count_of(row)) == packing.times_packed(batches, row)
  }

  claim every row in 0..replacers.size {
    made.sum(one => one.replaces.count_of(row))
      == if replacers[row] is some(later) { packing.times_packed(batches, later) } else { 0 }
  }

  claim every one in made {
    every row in one.replaces {
      row < replacers.size and replacers[row] is some(later) and one.rows.has(later)
    }
  }
}

proof fn ordered_as_packed(
  made: [Statement],
  batches: [Batch],
  replacers: [Size?],
  rows: [Row],
  records: [Record],
) {
  require statements.stand_for(made, batches, replacers)
  require rows.size == records.size and every n, row in rows { row.key == records[n].key }
  require packing.keeps_key_order(batches, rows), packing.has_keyless_last(batches, rows)
  claim keeps_key_order(made, records) and has_keyless_last(made, records)
}
