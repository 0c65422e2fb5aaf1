// Runs generated templates through generated histories. The company here keeps its own tickets,
// from the instructions and its own work, and judges each instruction against those.

import /newhire { Adjustment }
import /src/catalog { Condition, Hire, Reversal, Template, Ties }
import /src/instructions { Instruction }
import /src/ledger { Outcome, Report, Task }

type Few = Int where 0 <= it <= 3
type Audience = everyone | engineers | outside_oslo
type Edge = unrelated | depends_on | after

// `edges` says how a template relates to each earlier one.
data Sketch {
  audience: Audience,
  tied_to: Ties,
  edges: [Edge; 4],
  lead_days: Few,
  margin_days: Few,
  undo: (Few, Bool)?,
}

type Pick = Int where 0 <= it < 12

type Event =
  | swap_role
  | swap_office
  | move_start(Few)
  | wait(Few)
  | finish(Pick)
  | confirm(Pick)
  | finish_all

fn templates_from(sketches: [Sketch]) -> List<Template> {
  var templates = List<Template>()
  for at, sketch in sketches {
    earlier = List.filled_by(at, other => other)
    templates.push(Template {
      id: "t{at}",
      roles: Condition { only: if sketch.audience is :engineers { ["engineer"] } else { [] } },
      offices: Condition { except: if sketch.audience is :outside_oslo { ["Oslo"] } else { [] } },
      tied_to: sketch.tied_to,
      depends_on: earlier.filter(other => sketch.edges[other] is :depends_on).map(n => "t{n}"),
      after: earlier.filter(other => sketch.edges[other] is :after).map(n => "t{n}"),
      lead_days: sketch.lead_days,
      margin_days: sketch.margin_days,
      reversal: sketch.undo.map(((lead_days, allows_overlap)) => {
        Reversal { action: "undo", lead_days, allows_overlap }
      }),
    })
  }

  templates.reversed()
}

type State = open | told_to_stop | stopped | done | told_to_undo | undone

// `work` describes what's made, and `rests_on` has every ticket under it, at any depth.
data Ticket { work: Text, rests_on: Set<Int>, is_reversible: Bool, state: State }

type Company {
  templates: List<Template>,
  hire: Hire = Hire { role: "engineer", office: "Oslo", start: 8 },
  today: Int = 0,
  tickets: List<Ticket> = [],
  unsent: List<Report> = [],
  latest: Adjustment = Adjustment { tasks: [], instructions: [], shortfall: none },
}

fn Company.template(self, id: Str) -> Template {
  @templates.first_where(template => template.id == id) else panic("no such template")
}

fn Company.needs(self, template: Template) -> Bool {
  (template.roles.only.is_empty() or @hire.role == "engineer")
    and (template.offices.except.is_empty() or @hire.office != "Oslo")
}

// Describes what a template calls for now, with all that it's built on.
fn Company.work(self, id: Str) -> Text {
  template = @template(id)
  var work = template.depends_on.map(other => @work(other)).join("")
  if not @needs(template) { return work }
  if template.tied_to.role { work += @hire.role }
  if template.tied_to.office { work += @hire.office }
  if template.tied_to.start { work += "{@hire.start}" }
  "{id}({work})"
}

fn Ticket.is_cleared(self) -> Bool {
  @state is :stopped | :undone or (@state is :done and not @is_reversible)
}

fn Company.open_ticket(edit self, task: Task) {
  work = @work(task.template)
  var rests_on = Set<Int>()
  for id in task.depends_on {
    rests_on.add(id)
    rests_on.add_all(@tickets[id].rests_on)
  }

  expect task.id == @tickets.size and task.schedule.begin >= @today
  expect not @tickets.any(other => {
    other.state is :open | :done and other.work == work and other.rests_on == rests_on
  })

  is_reversible = @template(task.template).reversal is not none
  @tickets.push(Ticket { work, rests_on, is_reversible, state: :open })
}

fn Company.obey(edit self, instruction: Instruction) {
  id = instruction.task
  task = @latest.tasks[id]
  expect task.schedule.waits_for.all(other => other < @tickets.size)
  match instruction.action {
    :request => @open_ticket(task)
    :reschedule => expect @tickets[id].state == :open
    :cancel => {
      expect @tickets[id].state == :open
      @tickets[id].state = :told_to_stop
    }
    :reverse => {
      expect @tickets[id].state == :done and @tickets[id].is_reversible
      expect @tickets.all(other => other.is_cleared() or not other.rests_on.has(id))
      @tickets[id].state = :told_to_undo
    }
  }
}

fn Company.check_plan(self) {
  planned = @latest.tasks.filter(task => task.status is :requested | :completed)
  needed = @templates.filter(template => @needs(template)).map(template => @work(template.id))
  expect planned.map(task => @tickets[task.id].work).sorted() == needed.sorted()

  for id, ticket in @tickets {
    task = @latest.tasks[id]
    expect (task.status is :requested) == (ticket.state is :open)
    if task.status is :completed { expect ticket.state == :done }
    if ticket.state is not :open { continue }

    expect task.schedule.due - task.schedule.begin >= @template(task.template).lead_days
    for other in task.depends_on {
      expect @tickets[other].state == :done or task.schedule.waits_for.has(other)
    }

    for other in task.schedule.waits_for {
      expect task.schedule.begin >= @today
      if @tickets[other].state is :open | :told_to_undo {
        expect @latest.tasks[other].schedule.due <= task.schedule.begin
      }
    }
  }
}

// The chain has to leave no way to be ready sooner.
fn Company.check_shortfall(self) {
  shortfall = @latest.shortfall else return
  expect shortfall.days_late > 0 and shortfall.chain[0].begin <= @today
  expect shortfall.chain.last()?.end == @hire.start + shortfall.days_late
  for at, link in shortfall.chain {
    task = @latest.tasks[link.task]
    template = @template(task.template)
    expect not @tickets[link.task].is_cleared()
    days: Int = match @tickets[link.task].state {
      :open => template.lead_days
      :told_to_stop => 0
      else => template.reversal?.lead_days else panic("it can't be reversed")
    }

    expect link.end == max(link.begin + days, @today)
    if at == 0 { continue }
    previous = shortfall.chain[at - 1]
    expect link.begin == previous.end
    expect task.schedule.waits_for.has(previous.task)
      or @tickets[previous.task].rests_on.has(link.task)
  }
}

fn Company.sync(edit self) {
  reports = replace(edit @unsent, [])
  @latest = newhire.adjust(@templates, @hire, @latest.tasks, reports, @today)
  for instruction in copy @latest.instructions { @obey(instruction) }
  @check_plan()
  @check_shortfall()

  again = newhire.adjust(@templates, @hire, @latest.tasks, reports, @today)
  expect again == Adjustment { ..@latest, instructions: [] }
}

fn Company.report(edit self, task: Size, outcome: Outcome, state: State) {
  @tickets[task].state = state
  @unsent.push(Report { task, outcome, on: @today })
}

// Even a ticket that was confirmed as canceled may turn out to be done.
fn Company.finish(edit self, id: Size) {
  if @tickets[id].state is :open | :told_to_stop | :stopped { @report(id, :completed, :done) }
}

fn Company.confirm(edit self, id: Size) {
  if @tickets[id].state is :told_to_stop { @report(id, :canceled, :stopped) }
  if @tickets[id].state is :told_to_undo { @report(id, :reversed, :undone) }
}

fn Company.undergo(edit self, event: Event) {
  count = @tickets.size
  match event {
    :swap_role => @hire.role = if @hire.role == "sales" { "engineer" } else { "sales" }
    :swap_office => @hire.office = if @hire.office == "Lima" { "Oslo" } else { "Lima" }
    :move_start(choice) => @hire.start = 4 + 4 * choice
    :wait(days) => @today += days
    :finish(pick) => if count > 0 { @finish(count - 1 - pick % count) }
    :confirm(pick) => if count > 0 { @confirm(count - 1 - pick % count) }
    :finish_all => for id in 0..count { @finish(id) }
  }
}

// Has everyone do what they were told on the day that it's due, and returns the day on which the
// last requested task is done, if there's any.
fn Company.follow_schedule(edit self) -> Int? {
  var ready_on: Int? = none
  while @tickets.any(ticket => ticket.state is :open | :told_to_stop | :told_to_undo) {
    for id, task in copy @latest.tasks {
      is_due = task.schedule.due <= @today and task.schedule.waits_for.is_empty()
      if is_due and @tickets[id].state is :open {
        @finish(id)
        ready_on = @today
      } else if is_due or @tickets[id].state is :told_to_stop {
        @confirm(id)
      }
    }

    if @unsent.is_empty() { @today += 1 } else { @sync() }
  }

  ready_on
}

test "the rules hold through any history" (sketches: [Sketch; 5], history: List<(Event, Bool)>) {
  var company = Company { templates: templates_from(sketches) }
  company.sync()
  for (event, is_batched) in history {
    company.undergo(event)
    if not is_batched { company.sync() }
  }

  company.sync()
  days_late = company.latest.shortfall?.days_late
  ready_on = company.follow_schedule()
  if ready_on is some(day) and day > company.hire.start {
    expect days_late == day - company.hire.start
  } else {
    expect days_late is none
  }

  // Nothing is left standing but the plan, and what can't be reversed.
  for id, ticket in company.tickets {
    expect ticket.is_cleared() or company.latest.tasks[id].status == :completed
  }
}
