// Generated templates and calendars, and the changes that a company makes to them between calls.

import /src/calendar { Calendar, CalendarChoice, Weekday }
import /src/catalog { Condition, Reversal, Template, Ties }
import /src/samples { march }

pub type Few = Int where 0 <= it <= 3
pub type Slot = Int where 0 <= it < 5
pub type Audience = everyone | engineers | outside_oslo
pub type Edge = unrelated | depends_on | after
pub type Pace = every_day | office | oslo | lima
pub type Slip = Int where 0 <= it <= 12
pub type Soon = Int where -2 <= it <= 25

// One office's calendar. It's open on `open_on`, so that it's never closed all week.
pub data Rota { open_on: Weekday, closed_on: [Weekday; 4], holidays: [Soon; 4] }

// Oslo's, and then Lima's.
pub type Rotas = [Rota; 2]

// `edges` says how a template relates to the one in each earlier slot.
pub data Sketch {
  audience: Audience,
  tied_to: Ties,
  edges: [Edge; 4],
  lead_days: Few,
  margin_days: Few,
  tolerance_days: Slip,
  pace: Pace,
  undo: (Few, Bool, Pace)?,
}

pub type Revision =
  | reorder(Slot, Slot)
  | rewrite(Slot, Sketch)
  | relink(Slot, [Edge; 4])
  | tolerate(Slot, Slip)
  | remove_or_restore(Slot)
  | withdraw_or_rehire
  | recalendar(Rotas)

pub data Draft {
  sketches: [Sketch; 5],
  rotas: Rotas,
  uses_calendars: Bool = false,
  uses_tolerances: Bool = false,
  order: [Slot; 5] = [4, 3, 2, 1, 0],
  is_removed: [Bool; 5] = [false; 5],
  is_withdrawn: Bool = false,
}

pub fn Draft.revise(edit self, revision: Revision) {
  match revision {
    :reorder(a, b) => @order.swap(a, b)
    :rewrite(slot, sketch) => @sketches[slot] = sketch
    :relink(slot, edges) => @sketches[slot].edges = edges
    :tolerate(slot, days) => @sketches[slot].tolerance_days = days
    :remove_or_restore(slot) => @is_removed[slot] = not @is_removed[slot]
    :withdraw_or_rehire => @is_withdrawn = not @is_withdrawn
    :recalendar(rotas) => @rotas = rotas
  }
}

pub fn Draft.calendars(self) -> List<Calendar> {
  if not @uses_calendars { return [] }
  [@rotas[0].calendar("Oslo"), @rotas[1].calendar("Lima")]
}

fn Rota.calendar(self, name: Str) -> Calendar {
  Calendar {
    name,
    closed_on: @closed_on.filter(weekday => weekday != @open_on),
    holidays: @holidays.map(day => march(day)),
  }
}

fn Draft.choice(self, pace: Pace) -> CalendarChoice {
  if not @uses_calendars { return :every_day }
  match pace {
    :every_day => :every_day
    :office => :office
    :oslo => :named("Oslo")
    :lima => :named("Lima")
  }
}

// A template only links to those whose ids sort before its own.
pub fn Draft.templates(self) -> List<Template> {
  slots = @order.filter(slot => not @is_withdrawn and not @is_removed[slot])
  slots.map(slot => {
    sketch = @sketches[slot]
    earlier = slots.filter(other => other < slot)
    Template {
      id: "t{slot}",
      roles: Condition { only: if sketch.audience is :engineers { ["engineer"] } else { [] } },
      offices: Condition { except: if sketch.audience is :outside_oslo { ["Oslo"] } else { [] } },
      tied_to: sketch.tied_to,
      depends_on: earlier.filter(other => sketch.edges[other] is :depends_on).map(n => "t{n}"),
      after: earlier.filter(other => sketch.edges[other] is :after).map(n => "t{n}"),
      lead_days: sketch.lead_days,
      margin_days: sketch.margin_days,
      tolerance_days: if @uses_tolerances { sketch.tolerance_days } else { 0 },
      calendar: @choice(sketch.pace),
      reversal: sketch.undo.map(((lead_days, allows_overlap, pace)) => {
        Reversal { action: "undo", lead_days, allows_overlap, calendar: @choice(pace) }
      }),
    }
  })
}
