// A small company's onboarding, for the other tests.

import ./calendar { Calendar, Day }
import ./catalog { Condition, Hire, Reversal, Template, Ties }

pub const engineer = Hire { role: "engineer", office: "Oslo", start: march(30) }

// An engineer's first tasks have these positions as their ids.
pub const templates: List<Template> = [
  Template { id: "contract", tied_to: Ties { start: true }, lead_days: 2 },
  Template {
    id: "order",
    tied_to: Ties { role: true },
    after: ["contract"],
    lead_days: 10,
    reversal: Reversal { action: "restock", lead_days: 1, allows_overlap: true },
  },
  Template {
    id: "ship",
    tied_to: Ties { office: true },
    depends_on: ["order"],
    lead_days: 3,
    margin_days: 2,
    reversal: Reversal { action: "collect", lead_days: 4 },
  },
  Template {
    id: "code",
    roles: Condition { only: ["engineer"] },
    lead_days: 1,
    reversal: Reversal { action: "revoke" },
  },
]

pub const revoke = Reversal { action: "revoke", lead_days: 1 }

// A change of role replaces this, and the new grant mustn't overlap the old one's revoke.
pub const access = Template {
  id: "access",
  tied_to: Ties { role: true },
  lead_days: 1,
  reversal: revoke,
}

// A day of March 2027, whose 1st is a Monday.
pub fn march(day: Int) -> Day { 20_877 + day }

pub const oslo = Calendar {
  name: "Oslo",
  closed_on: [:saturday, :sunday],
  holidays: [march(25), march(26), march(29)],
}

pub const cairo = Calendar { name: "Cairo", closed_on: [:friday, :saturday] }
