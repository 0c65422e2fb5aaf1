// Work that's canceled, and then completed anyway. Dates are in March 2027.

import /src/catalog { Reversal, Template }
import /src/ledger { Report }
import /src/samples { march }
import ./services { hired }

test "a late finisher that fits is kept if its replacement is canceled in the same call" {
  work = [
    Template { id: "check", lead_days: 2 },
    Template {
      id: "badge",
      depends_on: ["check"],
      lead_days: 1,
      reversal: Reversal { action: "void" },
    },
  ]
  var service = hired(work, start: 30)
  _ = service.sync(1)
  service.templates = []
  expect service.sync(2) == "cancel 0, cancel 1"
  service.templates = work
  expect service.sync(3) == "request 2: 27-29, request 3: 29-30 after [1, 2]"

  reports = List.filled_by(2, task => Report { task, outcome: :completed, on: march(4) })
  expect service.sync(4, reports) == "cancel 2, cancel 3"
  expect service.latest.tasks[1].status == :completed
}
