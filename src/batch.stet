// What posting forecasts and posting sales have in common. A batch is saved whole or not at all.
import json { Json }
import server/http
import ./catalog
import ./refusal { bad_field }
import ./state { State }
import ./week { Week }

pub const max_lines = 10_000
pub const limits = http.Options { max_body: 4 << 20, cpu: 5s }

pub data Receipt is Json { batch: Int, received_at: Moment, lines: Int }

// What a line is about.
pub data Subject { product: Text, market: Text, week: Week }

// Fails unless each line is about a known product and market, and no two are about the same week of
// them. `field` is the list's name in the request.
pub fn check_subjects(state: State, field: Str, subjects: [Subject]) {
  var seen = Set<Subject>()
  for index, subject in subjects {
    catalog.check_product(state, subject.product, "{field}[{index}].product")
    catalog.check_market(state, subject.market, "{field}[{index}].market")
    if seen.has(subject) {
      fail bad_field(
        "{field}[{index}]",
        "An earlier line is about the same week.",
        code: "duplicate_line",
      )
    }

    seen.add(subject)
  }
}
