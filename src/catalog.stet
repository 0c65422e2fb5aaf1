// Task templates, and the steps that they call for in one hire's case.

part proofs/catalog

import graph
import ./calendar { CalendarChoice, Day, Days }
import ./problem { Problem }

pub data Hire { role: Text, office: Text, start: Day }

// Which roles, or which offices, a template is for. An empty `only` stands for all of them.
pub data Condition { only: List<Text> = [], except: List<Text> = [] }

// The facts that a piece of work is made for. If one of them changes, the work is redone.
pub data Ties { role: Bool = false, office: Bool = false, start: Bool = false }

// How to undo finished work.
pub data Reversal {
  action: Text,
  lead_days: Days = 0,
  // Whether a replacement may begin before the old work is canceled or reversed.
  allows_overlap: Bool = false,
  calendar: CalendarChoice = :every_day,
}

// A number of calendar days.
pub type Tolerance = Int where it >= 0

pub data Template {
  id: Text,
  roles: Condition = Condition {},
  offices: Condition = Condition {},
  tied_to: Ties = Ties {},
  // The templates whose work this is built on. It's redone with them, and reversed before them.
  depends_on: List<Text> = [],
  // The templates that only have to finish first.
  after: List<Text> = [],
  // How long the work takes.
  lead_days: Days = 0,
  // How long before the start date it should be finished, if there's time.
  margin_days: Days = 0,
  // None if the work can't be undone, or needn't be.
  reversal: Reversal? = none,
  calendar: CalendarChoice = :every_day,
  // How much later the plan's dates may be than an open ticket's, before it's rescheduled.
  tolerance_days: Tolerance = 0,
}

// A template that applies to the hire. Its lists hold the positions of earlier steps.
pub data Step {
  template: Template,
  depends_on: List<Size>,
  // All that has to finish first, including `depends_on`.
  follows: List<Size>,
}

// Links are kept in rising order, so two lists with the same members are equal.
pub spec fn is_rising(links: [Size]) -> Bool {
  every j in 0..links.size {
    every i in 0..j { links[i] < links[j] }
  }
}

fn Condition.accepts(self, value: Text) -> Bool {
  (@only.is_empty() or @only.has(value)) and not @except.has(value)
}

fn Template.applies_to(self, hire: Hire) -> Bool {
  @roles.accepts(hire.role) and @offices.accepts(hire.office)
}

spec fn Condition.rules_out(self, value: Text) -> Bool {
  @except.has(value) or (@only.size > 0 and every name in @only { name != value })
}

pub spec fn Hire.needs(self, template: Template) -> Bool {
  not template.roles.rules_out(@role) and not template.offices.rules_out(@office)
}

// Each template has one step at most, which only links to earlier ones.
pub spec fn is_ordered(steps: [Step]) -> Bool {
  every at, step in steps {
    is_rising(step.depends_on)
      and every other in step.depends_on { other < at }
      and every other in step.follows { other < at }
      and every other in 0..at { steps[other].template.id != step.template.id }
  }
}

spec type LinkKind = dependency | any_link

spec fn Template.links(self, kind: LinkKind) -> [Text] {
  if kind is :dependency { @depends_on } else { @depends_on + @after }
}

spec fn Step.links(self, kind: LinkKind) -> [Size] {
  if kind is :dependency { @depends_on } else { @follows }
}

// Whether at most `hops` links lead to a needed template, passing only those that aren't needed.
spec fn leads_to(
  from: Template,
  to: Text,
  kind: LinkKind,
  hops: Int,
  templates: [Template],
  hire: Hire,
) -> Bool {
  decreases hops

  hops > 0 and any next in templates {
    from.links(kind).has(next.id)
      and if hire.needs(next) {
        next.id == to
      } else {
        leads_to(next, to, kind, hops - 1, templates, hire)
      }
  }
}

spec fn are_linked(steps: [Step], kind: LinkKind, templates: [Template], hire: Hire) -> Bool {
  opaque
  every step in steps {
    every to in 0..steps.size {
      step.links(kind).has(to)
        == leads_to(step.template, steps[to].template.id, kind, templates.size, templates, hire)
    }
  }
}

// Returns what the hire needs, with each step after those that it follows.
pub fn steps_for(templates: [Template], hire: Hire) -> List<Step> fails Problem {
  claim if succeeds { has_unique_ids(templates) and is_ordered(result) }
  claim if succeeds {
    every step in result { templates.has(step.template) and hire.needs(step.template) }
  }

  claim if succeeds {
    every template in templates {
      if hire.needs(template) {
        any step in result { step.template == template }
      }
    }
  }

  claim if succeeds { are_linked(result, :dependency, templates, hire) }
  claim if succeeds { are_linked(result, :any_link, templates, hire) }

  var steps = List<Step>()

  // The steps that a link to each template leads to. One that doesn't apply passes on its own
  // links, so that leaving out the middle of a chain doesn't disconnect the ends.
  var as_dependency = Map<Text, List<Size>>(), as_predecessor = Map<Text, List<Size>>()

  ordered = in_dependency_order(templates)
  for done, template in ordered {
    invariant is_ordered(steps)
    invariant every step in steps {
      ordered[..done].has(step.template) and hire.needs(step.template)
    }

    invariant every other in ordered[..done] {
      if hire.needs(other) {
        any step in steps { step.template == other }
      }
    }

    invariant every _, links in as_dependency {
      every at in links { at < steps.size }
    }

    invariant every _, links in as_predecessor {
      every at in links { at < steps.size }
    }

    invariant is_resolved_up_to(done, ordered, :dependency, as_dependency, steps, hire)
    invariant is_resolved_up_to(done, ordered, :any_link, as_predecessor, steps, hire)

    depends_on = linked_steps(template.depends_on, as_dependency)
    follows = linked_steps(template.depends_on + template.after, as_predecessor)
    prove every at in depends_on { at < steps.size }
    prove every at in follows { at < steps.size }
    spec before = (as_dependency, as_predecessor)
    spec links = (depends_on, follows)
    spec earlier = steps
    if template.applies_to(hire) {
      as_dependency[template.id] = [steps.size]
      as_predecessor[template.id] = [steps.size]
      steps.push(Step { template, depends_on, follows })
    } else {
      as_dependency[template.id] = depends_on
      as_predecessor[template.id] = follows
    }

    proof resolves_one_more(
      done, ordered, :dependency, before.0, as_dependency, earlier, steps, links.0, hire,
    )
    proof resolves_one_more(
      done, ordered, :any_link, before.1, as_predecessor, earlier, steps, links.1, hire,
    )
  }

  proof resolved_steps_are_linked(templates, ordered, :dependency, as_dependency, steps, hire)
  proof resolved_steps_are_linked(templates, ordered, :any_link, as_predecessor, steps, hire)
  steps
}

fn linked_steps(ids: [Text], targets: Map<Text, List<Size>>) -> List<Size> {
  claim is_rising(result) and is_union(result, ids, targets)
  claim every at in result {
    any id in ids { targets.get(id) is some(links) and links.has(at) }
  }

  var positions = Set<Size>()
  for done, id in ids {
    invariant every other in ids[..done] { targets.has(other) }
    invariant every at: Size {
      positions.has(at) == any other in ids[..done] { targets[other].has(at) }
    }

    positions.extend(targets[id])
  }

  positions.keys().sorted()
}

fn in_dependency_order(templates: [Template]) -> List<Template> fails Problem {
  claim if succeeds { has_unique_ids(templates) }
  claim if succeeds { result.size == templates.size and has_unique_ids(result) }
  claim if succeeds {
    every template in result { templates.has(template) }
  }

  claim if succeeds {
    every template in templates { result.has(template) }
  }

  var positions = Map<Text, Size>()
  for position, template in templates {
    invariant every at in 0..position { positions.get(templates[at].id) == at }

    if positions.has(template.id) { fail :duplicate_template(template.id) }
    positions[template.id] = position
  }

  var needs = graph.Graph.new()
  for template in templates {
    for id in template.depends_on + template.after {
      needs.add(positions.get(id) else fail :unknown_template(id))
    }

    needs.end_node()
  }

  order = needs.reverse_toposort() catch cycle {
    fail :dependency_cycle(cycle.nodes.map(node => templates[node].id))
  }

  proof has_no_repeats(order)
  order.map(node => templates[node])
}
