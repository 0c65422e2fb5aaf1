// Runs generated templates through generated histories, and checks each answer on the way.

import /newhire { Adjustment }
import /src/instructions { Instruction }
import /src/samples { march }
import ./checks { Exchange, check_exchange }
import ./companies { Company }
import ./drafts { Draft, Few, Revision, Rotas, Sketch }
import ./model

type Pick = Int where 0 <= it < 12

// `finish` and `confirm` pick a ticket, and say how many days ago it happened.
type Event =
  | swap_role
  | swap_office
  | move_start(Few)
  | revise(Revision)
  | wait(Few)
  | finish(Pick, Few)
  | confirm(Pick, Few)
  | finish_all
  | resend(Pick)

// A company on its way through one history.
type Run {
  draft: Draft,
  company: Company = Company {},
  latest: Adjustment = Adjustment { tasks: [], instructions: [], shortfall: none, conflicts: [] },
  // Each call's requests, cancels and reversals.
  orders: List<List<Instruction>> = [],
}

// Calls the library, obeys its answer, and checks it.
fn Run.sync(edit self) {
  edit company = @company
  company.templates = @draft.templates()
  company.calendars = @draft.calendars()
  reports = company.send_reports()
  stored = @latest.tasks

  // This comes before the waits end, since old work that gains a reversal is still waited for.
  company.learn_reversals()

  // A tolerance is measured from these dates, and a wait that ends late moves a ticket's begin.
  told = company.tickets
  company.end_waits()
  company.forget_cancels(stored, reports)

  // The model has to decide from what the library knew, so it mustn't see the instructions.
  before = company.tickets
  answer = newhire.adjust(
    company.templates, company.hire, stored, reports, company.today, company.calendars,
  )

  for each in answer.instructions { company.obey(each, answer.tasks[each.task]) }
  model.choose_plan(edit company, before)
  check_exchange(company, Exchange { told, before, stored, reports, answer })
  @orders.push(answer.instructions.filter(each => each.action is not :reschedule))
  @latest = answer
}

fn Run.undergo(edit self, event: Event) {
  edit company = @company
  count = company.tickets.size
  today = company.today
  match event {
    :swap_role => company.hire.role = other_of("sales", "engineer", company.hire.role)
    :swap_office => company.hire.office = other_of("Lima", "Oslo", company.hire.office)
    :move_start(choice) => company.hire.start = march(4 + 4 * choice)
    :revise(revision) => @draft.revise(revision)
    :wait(days) => company.today += days
    :finish(pick, ago) => if count > 0 { company.finish(count - 1 - pick % count, today - ago) }
    :confirm(pick, ago) => if count > 0 { company.confirm(count - 1 - pick % count, today - ago) }
    :finish_all => for id in 0..count { company.finish(id, today) }
    :resend(pick) => company.resend(pick)
  }
}

fn other_of(a: Text, b: Text, now: Text) -> Text {
  if now == a { b } else { a }
}

// Has everyone do what they were told on the working day that it's due, and returns the day on
// which the last requested task is done, if there's any.
fn Run.follow_schedule(edit self) -> Int? {
  var ready_on: Int? = none
  while @company.tickets.any(ticket => ticket.state is :open | :told_to_stop | :told_to_undo) {
    today = @company.today
    for id, task in @latest.tasks {
      is_due = task.schedule.due <= today
        and task.schedule.waits_for.is_empty()
        and @company.is_working_day(id, today)
      if is_due and @company.tickets[id].state is :open {
        @company.finish(id, today)
        ready_on = today
      } else if is_due or @company.tickets[id].state is :told_to_stop {
        @company.confirm(id, today)
      }
    }

    if @company.unsent.is_empty() { @company.today += 1 } else { @sync() }
  }

  ready_on
}

// An event that's batched reaches the library together with the next. Returns what was ordered.
fn live_through(draft: Draft, history: [(Event, Bool)]) -> List<List<Instruction>> {
  var run = Run { draft }
  run.sync()
  for (event, is_batched) in history {
    run.undergo(event)
    if not is_batched { run.sync() }
  }

  run.sync()
  orders = copy run.orders
  days_late = run.latest.shortfall?.days_late
  ready_on = run.follow_schedule()
  if ready_on is some(day) and day > run.company.hire.start {
    expect days_late == day - run.company.hire.start
  } else {
    expect days_late is none
  }

  // Nothing is left standing but the plan, and what can't be reversed.
  for id, ticket in run.company.tickets {
    expect ticket.is_cleared() or run.latest.tasks[id].status == :completed
  }

  orders
}

data Setup { sketches: [Sketch; 5], rotas: Rotas }

// Each history is run with and without calendars and tolerances, which must only change the dates.
fn check_history(setup: Setup, history: [(Event, Bool)]) {
  draft = Draft { sketches: setup.sketches, rotas: setup.rotas }
  orders = live_through(draft, history)
  for (uses_calendars, uses_tolerances) in [(true, false), (false, true), (true, true)] {
    expect live_through(Draft { ..draft, uses_calendars, uses_tolerances }, history) == orders
  }
}

test "the rules hold through any history" (setup: Setup, history: List<(Event, Bool)>) {
  check_history(setup, history)
}

// Generated lists are mostly short, and some faults take several rare events in a row.
test "the rules hold through many long histories" (runs: [(Setup, [(Event, Bool); 30]); 10]) {
  set_time_limit(120s)
  for (setup, history) in runs { check_history(setup, history) }
}

// The hire changes and changes back, and then some tickets are finished, canceled or not.
data Wobble { is_of_role: Bool, finished: [Pick; 4] }

// This is how work comes to be done twice, which other histories seldom reach.
test "the rules hold when the plan keeps changing back" (runs: [(Setup, [Wobble; 4]); 10]) {
  set_time_limit(120s)
  for (setup, wobbles) in runs {
    var history = List<(Event, Bool)>()
    for wobble in wobbles {
      change: Event = if wobble.is_of_role { :swap_role } else { :swap_office }
      history.extend([(change, false), (change, false)])
      for pick in wobble.finished { history.push((:finish(pick, 0), true)) }
    }

    check_history(setup, history)
  }
}
