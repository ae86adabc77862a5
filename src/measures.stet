// Works out what each record would take in a statement, and which records have the same columns.
import ./input { Record }
import ./jobs { Job }
import ./packing { Cost }
import ./sizes
import ./specs/grammar
import ./specs/promises
import ./writer/template { Template }

// `templates` has one for each list of columns. A record's shape is the position of its own there.
pub data Measures { templates: Map<List<Text>, Template>, shapes: List<Size>, costs: List<Cost> }

pub fn Measures.new(job: Job, records: [Record]) -> Measures {
  claim result.are_of(job, records)

  var templates = Map<List<Text>, Template>(), shapes = List<Size>(), costs = List<Cost>()
  for row, record in records {
    invariant shapes.size == row and costs.size == row
    invariant every names, form in templates { is_template_for(form, job, names) }

    shape = templates.position(record.names)
      else templates.position_or_insert(record.names, Template.new(job, record.names))

    shapes.push(shape)
    costs.push(Cost {
      parameters: record.values.size,
      base_bytes: templates.value_at(shape).bytes(),
      bytes: sizes.of_row(record.values),
    })
  }

  Measures { templates, shapes, costs }
}

// The claims above are written in these terms.

pub spec fn Measures.are_of(self, job: Job, records: [Record]) -> Bool {
  @shapes.size == records.size
    and @costs.size == records.size
    and (every names, form in @templates { is_template_for(form, job, names) })
    and (every n, shape in @shapes {
      shape < @templates.size and @templates.key_at(shape) == records[n].names
    })
    and every n, cost in @costs { is_cost_of(cost, job, records[n]) }
}

pub spec fn is_template_for(form: Template, job: Job, columns: [Text]) -> Bool {
  form.head == grammar.head(job, columns) and form.tail == grammar.tail(job, columns)
}

pub spec fn is_cost_of(cost: Cost, job: Job, record: Record) -> Bool {
  cost.parameters == record.values.size
    and cost.base_bytes == promises.base_bytes(job, record.names)
    and cost.bytes == promises.row_bytes(record.values)
}
