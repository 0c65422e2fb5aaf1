import ./catalog { Reversal }
import ./ledger { Status }
import ./samples { engineer, march }

// Each task depends on the one before it.
fn stack(statuses: [Status]) -> List<Task> {
  List.filled_by(statuses.size, id => Task {
    id,
    template: "layer {id}",
    made_for: engineer,
    depends_on: if id == 0 { [] } else { [id - 1] },
    reversal: Reversal { action: "remove" },
    status: statuses[id],
    schedule: Schedule { begin: march(1), due: march(1) },
  })
}

fn statuses_after(take tasks: List<Task>) -> List<Status> {
  start_reversals(edit tasks, march(1))
  tasks.map(task => task.status)
}

test "dependent tasks are reversed first" {
  expect statuses_after(stack([:obsolete, :obsolete])) == [:obsolete, :reversing]
  expect statuses_after(stack([:obsolete, :reversing])) == [:obsolete, :reversing]
  expect statuses_after(stack([:obsolete, :reversed])) == [:reversing, :reversed]
}

test "a dependent task that may still finish holds up the reversal" {
  expect statuses_after(stack([:obsolete, :canceling]))[0] == :obsolete
  expect statuses_after(stack([:obsolete, :canceled]))[0] == :reversing
}

test "the hold passes through a task that's canceled or can't be reversed" {
  middle: Status = each(:canceled, :obsolete)
  var tasks = stack([:obsolete, middle, :obsolete])
  tasks[1].reversal = none
  expect statuses_after(tasks) == [:obsolete, middle, :reversing]
}

test "work that can't be reversed holds nothing up by itself" {
  var tasks = stack([:obsolete, :obsolete])
  tasks[1].reversal = none
  expect statuses_after(tasks) == [:reversing, :obsolete]
}

test "only obsolete work is reversed" {
  status = each(Status.all)
  expect statuses_after(stack([status]))[0] == if status is :obsolete { :reversing } else { status }
}
