// Why the steps' links are those that the templates call for.

part of catalog

spec fn has_unique_ids(templates: [Template]) -> Bool {
  every at, template in templates {
    every other in 0..at { templates[other].id != template.id }
  }
}

// A list of n nodes that has each of n nodes has no room for a repeat.
proof fn has_no_repeats(order: [u32]) {
  require every node in 0..order.size {
    any other in order { other == node }
  }

  claim every at in 0..order.size {
    every other in 0..at { order[other] != order[at] }
  }

  nodes = order.map(node => Int(node))
  pigeonhole(range_list(0, order.size), node => node, nodes)
}

spec fn is_union(links: [Size], ids: [Text], targets: Map<Text, List<Size>>) -> Bool {
  opaque
  every id in ids { targets.has(id) } and every at: Size {
    links.has(at) == any id in ids { targets[id].has(at) }
  }
}

// Whether `targets` is right for this template, if it's right for those that it links to.
spec fn is_resolved(
  template: Template,
  kind: LinkKind,
  targets: Map<Text, List<Size>>,
  steps: [Step],
  hire: Hire,
) -> Bool {
  links = targets.get(template.id) else return false
  if not hire.needs(template) { return is_union(links, template.links(kind), targets) }
  links.size == 1
    and links[0] < steps.size
    and steps[links[0]].template == template
    and is_union(steps[links[0]].links(kind), template.links(kind), targets)
}

spec fn is_resolved_up_to(
  done: Int,
  ordered: [Template],
  kind: LinkKind,
  targets: Map<Text, List<Size>>,
  steps: [Step],
  hire: Hire,
) -> Bool {
  opaque
  0 <= done <= ordered.size
    and every id: Text {
      targets.has(id) == any at in 0..done { ordered[at].id == id }
    }
    and every at in 0..done { is_resolved(ordered[at], kind, targets, steps, hire) }
    and every at in 0..done {
      every id in ordered[at].links(kind) {
        any other in 0..at { ordered[other].id == id }
      }
    }
}

proof fn resolves_one_more(
  done: Int,
  ordered: [Template],
  kind: LinkKind,
  before: Map<Text, List<Size>>,
  after: Map<Text, List<Size>>,
  earlier: [Step],
  steps: [Step],
  links: [Size],
  hire: Hire,
) {
  require 0 <= done < ordered.size, has_unique_ids(ordered), earlier.is_prefix_of(steps)
  require is_resolved_up_to(done, ordered, kind, before, earlier, hire)
  require is_union(links, ordered[done].links(kind), before)
  require every id: Text { id == ordered[done].id or after.get(id) == before.get(id) }
  require after.get(ordered[done].id) is some(added)
    and if hire.needs(ordered[done]) {
      added.size == 1
        and added[0] < steps.size
        and steps[added[0]].template == ordered[done]
        and steps[added[0]].links(kind) == links
    } else {
      added == links
    }

  claim is_resolved_up_to(done + 1, ordered, kind, after, steps, hire)

  prove every id: Text {
    if before.has(id) { after.has(id) and after[id] == before[id] }
  }

  prove every at in 0..done { is_resolved(ordered[at], kind, after, steps, hire) }
}

proof fn union_follows_links(
  at: Int,
  links: [Size],
  to: Size,
  hops: Int,
  templates: [Template],
  ordered: [Template],
  kind: LinkKind,
  targets: Map<Text, List<Size>>,
  steps: [Step],
  hire: Hire,
) {
  require 0 <= at < ordered.size, at <= hops, to < steps.size, is_ordered(steps)
  require every template in templates { ordered.has(template) }
  require every template in ordered { templates.has(template) }
  require has_unique_ids(ordered),
    is_resolved_up_to(ordered.size, ordered, kind, targets, steps, hire)
  require is_union(links, ordered[at].links(kind), targets)
  decreases at
  claim links.has(to) == leads_to(ordered[at], steps[to].template.id, kind, hops, templates, hire)

  goal = steps[to].template.id
  prove every other in 0..at {
    next = ordered[other]
    targets.has(next.id)
      and targets[next.id].has(to)
        == if hire.needs(next) {
          next.id == goal
        } else {
          leads_to(next, goal, kind, hops - 1, templates, hire)
        }
  } by {
    if not hire.needs(ordered[other]) {
      union_follows_links(
        other,
        targets[ordered[other].id],
        to,
        hops - 1,
        templates,
        ordered,
        kind,
        targets,
        steps,
        hire,
      )
    }
  }
}

proof fn resolved_steps_are_linked(
  templates: [Template],
  ordered: [Template],
  kind: LinkKind,
  targets: Map<Text, List<Size>>,
  steps: [Step],
  hire: Hire,
) {
  require steps.size <= 1 << 56
  require is_ordered(steps), has_unique_ids(ordered), ordered.size == templates.size
  require every template in templates { ordered.has(template) }
  require every template in ordered { templates.has(template) }
  require every step in steps { ordered.has(step.template) and hire.needs(step.template) }
  require is_resolved_up_to(ordered.size, ordered, kind, targets, steps, hire)
  claim are_linked(steps, kind, templates, hire)

  prove every from, step in steps {
    every to in 0..steps.size {
      step.links(kind).has(to)
        == leads_to(step.template, steps[to].template.id, kind, templates.size, templates, hire)
    }
  } by {
    if ordered.find(step.template) is some(at) {
      prove is_resolved(ordered[at], kind, targets, steps, hire)
      prove targets[step.template.id][0] == from
      union_follows_links(
        at,
        step.links(kind),
        to,
        templates.size,
        templates,
        ordered,
        kind,
        targets,
        steps,
        hire,
      )
    }
  }
}
