// Runs generated templates through generated histories.

import /newhire { Adjustment }
import /src/catalog { Template }
import /src/conflicts { Conflict }
import /src/instructions { Instruction }
import /src/ledger { Report, Schedule, Task }
import /src/samples { march }
import ./companies { Company, Ticket }
import ./drafts { Draft, Few, Revision, Rotas, Sketch }

type Pick = Int where 0 <= it < 12

// `finish` and `confirm` pick a ticket, and say how many days ago it happened.
type Event =
  | swap_role
  | swap_office
  | move_start(Few)
  | revise(Revision)
  | wait(Few)
  | finish(Pick, Few)
  | confirm(Pick, Few)
  | finish_all
  | resend(Pick)

fn Company.needs(self, template: Template) -> Bool {
  (template.roles.only.is_empty() or @hire.role == "engineer")
    and (template.offices.except.is_empty() or @hire.office != "Oslo")
}

// The planned tickets that a template's work is built on.
fn Company.base_of(self, template: Template) -> Set<Int> {
  var base = Set<Int>()
  for id in template.depends_on {
    other = @template(id)
    if @needs(other) { base.add(@plan[id]) } else { base.add_all(@base_of(other)) }
  }

  base
}

fn Company.can_use(self, ticket: Ticket, template: Template) -> Bool {
  if ticket.template != template.id or ticket.state is not :open | :done { return false }
  if template.tied_to.role and ticket.made_for.role != @hire.role { return false }
  if template.tied_to.office and ticket.made_for.office != @hire.office { return false }
  if template.tied_to.start and ticket.made_for.start != @hire.start { return false }
  base = @base_of(template)
  ticket.built_on.size == base.size
    and base.all(planned => ticket.built_on.any(id => @is_as_good_as(id, planned)))
}

fn Company.is_as_good_as(self, id: Int, planned: Int) -> Bool {
  template = @template(@tickets[planned].template)
  id == planned or (@tickets[id].is_permanent() and @can_use(@tickets[id], template))
}

// Works out the plan from the tickets as they were before the call. A new ticket is only good if no
// old one would do, and an open one gives way to the same work if that's done for good.
fn Company.choose_plan(edit self, before: [Ticket]) {
  last_plan = replace(edit @plan, Map())
  for template in @templates.filter(each => @needs(each)).sorted_by(each => each.id[..]) {
    if last_plan.get(template.id) is some(id) and @can_use(before[id], template) {
      is_dispensable = before[id].state is :open
        and not before.any(other => other.was_done() and other.rests_on.has(id))
      done = before.find_last_where(other => other.is_permanent() and @can_use(other, template))
      @plan[template.id] = if is_dispensable { done else id } else { id }
    } else {
      found = before.find_last_where(ticket => @can_use(ticket, template))
        else @tickets.find_where(ticket => @can_use(ticket, template))
      @plan[template.id] = found else panic("needed work wasn't requested")
    }
  }
}

// One call, and the tickets as they were on the way to it.
data Exchange {
  // With the schedules that the last call left them.
  told: List<Ticket>,
  // Less the waits that have ended since, and before any of this call's instructions.
  before: List<Ticket>,
  stored: List<Task>,
  reports: List<Report>,
  answer: Adjustment,
}

// The company has to have obeyed the answer, and chosen its plan.
fn Company.check_exchange(self, exchange: Exchange) {
  Exchange { told, before, stored, reports, answer } = exchange
  @check_plan(answer)
  @check_dates(answer, told, before)
  @check_shortfall(answer)
  @check_conflicts(answer)
  if @templates.any(template => template.tolerance_days > 0) {
    @check_tolerances(answer, stored, reports)
  }

  again = newhire.adjust(@templates, @hire, answer.tasks, reports, @today, @calendars)
  expect again == Adjustment { ..answer, instructions: [] }
}

fn Company.check_plan(self, answer: Adjustment) {
  expect answer.tasks.size == @tickets.size
  for id, ticket in @tickets {
    task = answer.tasks[id]
    expect (task.status is :requested | :completed) == @is_planned(id)
    expect (task.status is :requested) == (ticket.state is :open)
    expect (task.status is :completed | :obsolete) == (ticket.state is :done)
    if task.status is :obsolete { expect ticket.is_cleared() or not @is_uncovered(id) }
    if ticket.state is not :open | :told_to_undo { continue }

    expect ticket.schedule == task.schedule
    expect @is_working_day(id, task.schedule.begin) and @is_working_day(id, task.schedule.due)
    expect task.schedule.due >= @walk(id, task.schedule.begin, @days_for(id))
    if ticket.state is not :open { continue }

    for other in task.depends_on {
      expect @tickets[other].state == :done or task.schedule.waits_for.has(other)
    }

    for other in task.schedule.waits_for {
      expect task.schedule.begin >= @today
      if @tickets[other].state is :open | :told_to_undo {
        expect answer.tasks[other].schedule.due <= task.schedule.begin
      }
    }
  }
}

// The planned tickets that have to finish before a template's work.
fn Company.forerunners(self, template: Template) -> List<Int> {
  (template.depends_on + template.after).flat_map(id => {
    if @needs(@template(id)) { List.filled(1, @plan[id]) } else { @forerunners(@template(id)) }
  })
}

// Whether a ticket is done, and is built on the other with only done work in between.
fn Company.is_done_on_top_of(self, id: Int, other: Int) -> Bool {
  @tickets[id].state is :done
    and @tickets[id].built_on.any(base => base == other or @is_done_on_top_of(base, other))
}

fn Company.must_wait(self, id: Int, other: Int) -> Bool {
  ticket = @tickets[id]
  if @is_settled(id) or @is_settled(other) or ticket.is_underway { return false }
  if ticket.state is :done { return @tickets[other].rests_on.has(id) }
  if ticket.state is not :open { return false }
  if @is_planned(other) {
    forerunners = @forerunners(@template(ticket.template))
    return forerunners.any(each => each == other or @is_done_on_top_of(each, other))
  }

  @tickets[other].template == ticket.template and @tickets[other].reversal?.allows_overlap == false
}

fn Company.ids(self) -> List<Int> { List.filled_by(@tickets.size, id => id) }

// How long a ticket takes to do, or to undo if it has left the plan.
fn Company.days_for(self, id: Int) -> Int {
  match @tickets[id].state {
    :open => @template(@tickets[id].template).lead_days
    :told_to_stop => 0
    else => @tickets[id].reversal?.lead_days else panic("it can't be reversed")
  }
}

// The dates of an issued reversal, or of work that's underway, are checked against its old ones.
fn Company.soonest_begin(self, id: Int) -> Int {
  ticket = @tickets[id]
  if ticket.is_underway or ticket.state is :told_to_undo { return ticket.schedule.begin }
  waits = @ids().filter(other => @must_wait(id, other))
  @on_or_after(id, waits.map(other => @soonest_end(other)).max() else @today)
}

fn Company.soonest_due(self, id: Int) -> Int { @walk(id, @soonest_begin(id), @days_for(id)) }

fn Company.soonest_end(self, id: Int) -> Int { max(@soonest_due(id), @on_or_after(id, @today)) }

fn Company.deadline(self, id: Int) -> Int {
  var day = @walk(id, @hire.start, -@template(@tickets[id].template).margin_days)
  for other in @ids().filter(each => @must_wait(each, id)) {
    day = min(day, @walk(other, @deadline(other), -@days_for(other)))
  }

  @on_or_before(id, day)
}

// Work that has begun keeps its first day, and is left overdue but isn't made so.
fn Company.dates_once_begun(self, id: Int, was: Schedule, due: Int) -> (Int, Int) {
  (@on_or_after(id, was.begin), max(due, @on_or_after(id, min(was.due, @today))))
}

// Whether an open ticket's team could still do the work on these dates.
fn Company.can_work(self, id: Int, begin: Int, due: Int) -> Bool {
  @is_working_day(id, begin)
    and @is_working_day(id, due)
    and due >= @walk(id, begin, @days_for(id))
    and (@tickets[id].is_underway or begin >= @today)
    and @tickets[id].schedule.waits_for.all(other => {
      @soonest_end(other) <= begin
        and (@tickets[other].state is not :open or @tickets[other].schedule.due <= begin)
    })
}

// Whether an open ticket keeps its dates, in place of the planned ones. `told` is the ticket as the
// last call left it, and `was` is the same once its waits have ended.
fn Company.tolerates(self, id: Int, planned: (Int, Int), told: Ticket, was: Ticket) -> Bool {
  tolerance = @template(told.template).tolerance_days
  (begin, due) = told.dates()
  begin <= planned.0 <= begin + tolerance
    and due <= planned.1 <= due + tolerance
    and was.schedule.waits_for == @tickets[id].schedule.waits_for
    and was.schedule.begin == begin
    and @can_work(id, begin, due)
}

// Works out each ticket's dates from the templates, slowly.
fn Company.check_dates(self, answer: Adjustment, told: [Ticket], before: [Ticket]) {
  var ready_on: Int = @hire.start
  for id, ticket in @tickets {
    schedule = ticket.schedule
    if ticket.state is :told_to_undo {
      if before[id].state is :told_to_undo and @uses_calendars() {
        expect ticket.dates() == @dates_once_begun(id, before[id].schedule, @soonest_due(id))
      } else {
        expect schedule.due == @soonest_due(id)
      }
    }

    if ticket.state is not :open { continue }

    ready_on = max(ready_on, @soonest_end(id))
    due = max(@deadline(id), @soonest_due(id))
    expect schedule.waits_for.map(other => Int(other))
      == @ids().filter(other => @must_wait(id, other))
    planned = if ticket.is_underway {
      @dates_once_begun(id, before[id].schedule, due)
    } else {
      (@walk(id, due, -@days_for(id)), due)
    }

    is_kept = id < told.size and @tolerates(id, planned, told[id], before[id])
    expect ticket.dates() == if is_kept { told[id].dates() } else { planned }
    expect ticket.is_underway or schedule.begin >= @today
  }

  expect (answer.shortfall?.days_late else 0) == ready_on - @hire.start
}

// The chain has to leave no way to be ready sooner.
fn Company.check_shortfall(self, answer: Adjustment) {
  shortfall = answer.shortfall else return
  first = shortfall.chain[0]
  expect shortfall.days_late > 0
  expect first.begin <= @on_or_after(first.task, @today)
    or (@uses_calendars() and @tickets[first.task].state is :told_to_undo)
  expect shortfall.chain.last()?.end == @hire.start + shortfall.days_late
  for at, link in shortfall.chain {
    task = answer.tasks[link.task]
    expect not @tickets[link.task].is_cleared()
    expect link.begin == @soonest_begin(link.task)
    expect link.end == @soonest_end(link.task)
    if at == 0 { continue }
    previous = shortfall.chain[at - 1]
    expect link.begin == @on_or_after(link.task, previous.end)
    expect task.schedule.waits_for.has(previous.task)
      or @tickets[previous.task].rests_on.has(link.task)
  }
}

// This goes by what each ticket was told, since that's all that holds its work back.
fn Company.check_conflicts(self, answer: Adjustment) {
  var expected = List<Conflict>()
  for reversing, ticket in @tickets {
    if ticket.state is not :told_to_undo or ticket.reversal?.allows_overlap == true { continue }
    planned = @plan.get(ticket.template) else continue
    if @tickets[planned].state is :done or not @tickets[planned].schedule.waits_for.has(reversing) {
      expected.push(Conflict { reversing, planned })
    }
  }

  expect answer.conflicts == expected
}

// Compares the answer with that of the same call with no tolerances, and not with the model.
fn Company.check_tolerances(self, answer: Adjustment, stored: [Task], reports: [Report]) {
  strict = @templates.map(template => Template { ..template, tolerance_days: 0 })
  plan = newhire.adjust(strict, @hire, stored, reports, @today, @calendars)
  expect answer.shortfall == plan.shortfall and answer.conflicts == plan.conflicts
  expect answer.instructions
    == plan.instructions.filter(each => answer.tasks[each.task] == plan.tasks[each.task])
  for id, task in answer.tasks {
    planned = plan.tasks[id]
    if task == planned { continue }

    tolerance = @template(task.template).tolerance_days
    kept = Schedule { ..stored[id].schedule, waits_for: planned.schedule.waits_for }
    expect task.status is :requested and task == Task { ..planned, schedule: kept }
    expect 0 <= planned.schedule.begin - kept.begin <= tolerance
    expect 0 <= planned.schedule.due - kept.due <= tolerance
  }
}

// A company on its way through one history.
type Run {
  draft: Draft,
  company: Company = Company {},
  latest: Adjustment = Adjustment { tasks: [], instructions: [], shortfall: none, conflicts: [] },
  // Each call's requests, cancels and reversals.
  orders: List<List<Instruction>> = [],
}

// Calls the library, obeys its answer, and checks it.
fn Run.sync(edit self) {
  edit company = @company
  company.templates = @draft.templates()
  company.calendars = @draft.calendars()
  reports = company.send_reports()

  // These are kept for the checks, since the answer takes their place.
  stored = @latest.tasks

  // This comes before the waits end, since old work that gains a reversal is still waited for.
  company.learn_reversals()

  // A tolerance is measured from these dates, and a wait that ends late moves a ticket's begin.
  told = company.tickets
  company.end_waits()
  company.forget_cancels(stored, reports)

  // The model has to decide from what the library knew, so it mustn't see the instructions.
  before = company.tickets
  answer = newhire.adjust(
    company.templates, company.hire, stored, reports, company.today, company.calendars,
  )

  for each in answer.instructions { company.obey(each, answer.tasks[each.task]) }
  company.choose_plan(before)
  company.check_exchange(Exchange { told, before, stored, reports, answer })
  @orders.push(answer.instructions.filter(each => each.action is not :reschedule))
  @latest = answer
}

fn Run.undergo(edit self, event: Event) {
  edit company = @company
  count = company.tickets.size
  today = company.today
  match event {
    :swap_role => company.hire.role = other_of("sales", "engineer", company.hire.role)
    :swap_office => company.hire.office = other_of("Lima", "Oslo", company.hire.office)
    :move_start(choice) => company.hire.start = march(4 + 4 * choice)
    :revise(revision) => @draft.revise(revision)
    :wait(days) => company.today += days
    :finish(pick, ago) => if count > 0 { company.finish(count - 1 - pick % count, today - ago) }
    :confirm(pick, ago) => if count > 0 { company.confirm(count - 1 - pick % count, today - ago) }
    :finish_all => for id in 0..count { company.finish(id, today) }
    :resend(pick) => company.resend(pick)
  }
}

fn other_of(a: Text, b: Text, now: Text) -> Text {
  if now == a { b } else { a }
}

// Has everyone do what they were told on the working day that it's due, and returns the day on
// which the last requested task is done, if there's any.
fn Run.follow_schedule(edit self) -> Int? {
  var ready_on: Int? = none
  while @company.tickets.any(ticket => ticket.state is :open | :told_to_stop | :told_to_undo) {
    today = @company.today
    for id, task in @latest.tasks {
      is_due = task.schedule.due <= today
        and task.schedule.waits_for.is_empty()
        and @company.is_working_day(id, today)
      if is_due and @company.tickets[id].state is :open {
        @company.finish(id, today)
        ready_on = today
      } else if is_due or @company.tickets[id].state is :told_to_stop {
        @company.confirm(id, today)
      }
    }

    if @company.unsent.is_empty() { @company.today += 1 } else { @sync() }
  }

  ready_on
}

// An event that's batched reaches the library together with the next. Returns what was ordered.
fn live_through(draft: Draft, history: [(Event, Bool)]) -> List<List<Instruction>> {
  var run = Run { draft }
  run.sync()
  for (event, is_batched) in history {
    run.undergo(event)
    if not is_batched { run.sync() }
  }

  run.sync()
  orders = copy run.orders
  days_late = run.latest.shortfall?.days_late
  ready_on = run.follow_schedule()
  if ready_on is some(day) and day > run.company.hire.start {
    expect days_late == day - run.company.hire.start
  } else {
    expect days_late is none
  }

  // Nothing is left standing but the plan, and what can't be reversed.
  for id, ticket in run.company.tickets {
    expect ticket.is_cleared() or run.latest.tasks[id].status == :completed
  }

  orders
}

data Setup { sketches: [Sketch; 5], rotas: Rotas }

// Each history is run with and without calendars and tolerances, which must only change the dates.
fn check_history(setup: Setup, history: [(Event, Bool)]) {
  draft = Draft { sketches: setup.sketches, rotas: setup.rotas }
  orders = live_through(draft, history)
  for (uses_calendars, uses_tolerances) in [(true, false), (false, true), (true, true)] {
    expect live_through(Draft { ..draft, uses_calendars, uses_tolerances }, history) == orders
  }
}

test "the rules hold through any history" (setup: Setup, history: List<(Event, Bool)>) {
  check_history(setup, history)
}

// Generated lists are mostly short, and some faults take several rare events in a row.
test "the rules hold through many long histories" (runs: [(Setup, [(Event, Bool); 30]); 10]) {
  set_time_limit(120s)
  for (setup, history) in runs { check_history(setup, history) }
}

// The hire changes and changes back, and then some tickets are finished, canceled or not.
data Wobble { is_of_role: Bool, finished: [Pick; 4] }

// This is how work comes to be done twice, which other histories seldom reach.
test "the rules hold when the plan keeps changing back" (runs: [(Setup, [Wobble; 4]); 10]) {
  set_time_limit(120s)
  for (setup, wobbles) in runs {
    var history = List<(Event, Bool)>()
    for wobble in wobbles {
      change: Event = if wobble.is_of_role { :swap_role } else { :swap_office }
      history.extend([(change, false), (change, false)])
      for pick in wobble.finished { history.push((:finish(pick, 0), true)) }
    }

    check_history(setup, history)
  }
}
