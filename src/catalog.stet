// Task templates, and the steps that they call for in one hire's case.

import graph
import ./calendar { Day, Days }
import ./problem { Problem }

pub data Hire { role: Text, office: Text, start: Day }

// Which roles, or which offices, a template is for. An empty `only` stands for all of them.
pub data Condition { only: List<Text> = [], except: List<Text> = [] }

// The facts that a piece of work is made for. If one of them changes, the work is redone.
pub data Ties { role: Bool = false, office: Bool = false, start: Bool = false }

// How to undo finished work.
pub data Reversal {
  action: Text,
  lead_days: Days = 0,
  // Whether a replacement may begin before the old work is canceled or reversed.
  allows_overlap: Bool = false,
}

pub data Template {
  id: Text,
  roles: Condition = Condition {},
  offices: Condition = Condition {},
  tied_to: Ties = Ties {},
  // The templates whose work this is built on. It's redone with them, and reversed before them.
  depends_on: List<Text> = [],
  // The templates that only have to finish first.
  after: List<Text> = [],
  // How long the work takes.
  lead_days: Days = 0,
  // How long before the start date it should be finished, if there's time.
  margin_days: Days = 0,
  // None if the work can't be undone, or needn't be.
  reversal: Reversal? = none,
}

// A template that applies to the hire. Its lists hold the positions of earlier steps.
pub data Step {
  template: Template,
  depends_on: List<Size>,
  // All that has to finish first, including `depends_on`.
  follows: List<Size>,
}

// Links are kept in rising order, so two lists with the same members are equal.
pub spec fn is_rising(links: [Size]) -> Bool {
  every j in 0..links.size {
    every i in 0..j { links[i] < links[j] }
  }
}

fn Condition.accepts(self, value: Text) -> Bool {
  (@only.is_empty() or @only.has(value)) and not @except.has(value)
}

fn Template.applies_to(self, hire: Hire) -> Bool {
  @roles.accepts(hire.role) and @offices.accepts(hire.office)
}

// Returns what the hire needs, with each step after those that it follows.
pub fn steps_for(templates: [Template], hire: Hire) -> List<Step> fails Problem {
  var steps = List<Step>()

  // The steps that a link to each template leads to. One that doesn't apply passes on its own
  // links, so that leaving out the middle of a chain doesn't disconnect the ends.
  var as_dependency = Map<Text, List<Size>>(), as_predecessor = Map<Text, List<Size>>()

  for template in in_dependency_order(templates) {
    depends_on = linked_steps(template.depends_on, as_dependency)
    follows = linked_steps(template.depends_on + template.after, as_predecessor)
    if template.applies_to(hire) {
      as_dependency[template.id] = [steps.size]
      as_predecessor[template.id] = [steps.size]
      steps.push(Step { template, depends_on, follows })
    } else {
      as_dependency[template.id] = depends_on
      as_predecessor[template.id] = follows
    }
  }

  steps
}

fn linked_steps(ids: [Text], leads_to: Map<Text, List<Size>>) -> List<Size> {
  var positions = Set<Size>()
  for id in ids { positions.extend(leads_to[id]) }
  positions.keys().sorted()
}

fn in_dependency_order(templates: [Template]) -> List<Template> fails Problem {
  var positions = Map<Text, Size>()
  for position, template in templates {
    if positions.has(template.id) { fail :duplicate_template(template.id) }
    positions[template.id] = position
  }

  var needs = graph.Graph.new()
  for template in templates {
    for id in template.depends_on + template.after {
      needs.add(positions.get(id) else fail :unknown_template(id))
    }

    needs.end_node()
  }

  order = needs.reverse_toposort() catch cycle {
    fail :dependency_cycle(cycle.nodes.map(node => templates[node].id))
  }

  order.map(node => templates[node])
}
