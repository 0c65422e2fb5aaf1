import ./samples { engineer }

fn ids_for(templates: [Template], hire: Hire) -> List<Text> {
  steps_for(templates, hire).map(step => step.template.id)
}

test "a template applies if both its conditions accept the hire" {
  templates = [
    Template { id: "all" },
    Template { id: "code", roles: Condition { only: ["engineer", "analyst"] } },
    Template { id: "desk", offices: Condition { except: ["remote"] } },
    Template {
      id: "lab",
      roles: Condition { only: ["engineer"] },
      offices: Condition { only: ["Oslo"] },
    },
  ]
  expect ids_for(templates, engineer) == ["all", "code", "desk", "lab"]
  expect ids_for(templates, Hire { ..engineer, office: "remote" }) == ["all", "code"]
  expect ids_for(templates, Hire { ..engineer, role: "sales" }) == ["all", "desk"]
  expect ids_for([], engineer) == []
}

test "steps come after what they follow, whatever the order of the templates" {
  steps = steps_for(
    [
      Template { id: "ship", depends_on: ["order", "order"], after: ["contract"] },
      Template { id: "order", after: ["contract"] },
      Template { id: "contract" },
    ],
    engineer,
  )
  expect steps.map(step => step.template.id) == ["contract", "order", "ship"]
  expect steps[2].depends_on == [1] and steps[2].follows == [0, 1]
}

test "a template that doesn't apply passes on its links" {
  steps = steps_for(
    [
      Template { id: "contract" },
      Template { id: "order" },
      Template {
        id: "crm",
        roles: Condition { only: ["sales"] },
        depends_on: ["order"],
        after: ["contract"],
      },
      Template { id: "ship", depends_on: ["crm"] },
      Template { id: "greet", after: ["crm"] },
    ],
    engineer,
  )
  expect steps[2].depends_on == [1] and steps[2].follows == [0, 1]
  expect steps[3].depends_on == [] and steps[3].follows == [0, 1]
}

test "faulty templates are refused, even if they don't apply to this hire" {
  a = Template { id: "a", roles: Condition { only: ["sales"] } }
  b = Template { id: "b", depends_on: ["a"] }
  expect steps_for([a, a], engineer) fails :duplicate_template("a")
  expect steps_for([Template { ..a, after: ["z"] }], engineer) fails :unknown_template("z")
  expect steps_for([Template { ..a, depends_on: ["a"] }], engineer) fails :dependency_cycle(["a"])
  expect steps_for([Template { ..a, after: ["b"] }, b], engineer) fails :dependency_cycle([
    "a", "b",
  ])
}
