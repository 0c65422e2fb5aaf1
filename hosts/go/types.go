package newhire

// Hire is what the staff records say now.
type Hire struct {
	Role, Office string
	Start        Day // It has to be after 1970-01-01, unless there are no templates.
}

// Condition picks roles or offices by their exact names. An empty Only stands for all of them.
type Condition struct{ Only, Except []string }

// Ties are the facts that a piece of work is made for. If one changes, the work is redone.
type Ties struct{ Role, Office, Start bool }

// Reversal says how to undo finished work.
type Reversal struct {
	Action   string
	LeadDays int
	// AllowsOverlap lets a replacement begin before the old work is canceled or reversed.
	AllowsOverlap bool
	// Calendar is the reversal's own, and doesn't default to its template's.
	Calendar CalendarChoice `json:",omitempty"`
}

// Template describes one kind of onboarding task.
type Template struct {
	ID             string
	Roles, Offices Condition
	TiedTo         Ties
	DependsOn      []string  // What it's built on. It's redone with those, and reversed before them.
	After          []string  // What only has to finish first.
	LeadDays       int       // How long it takes.
	MarginDays     int       // How long before the start it should be finished, if there's time.
	Reversal       *Reversal // Nil if the work can't be undone, or needn't be.

	// Calendar has the working days that LeadDays and MarginDays count. By default, every day is one.
	Calendar CalendarChoice `json:",omitempty"`

	// ToleranceDays is how many calendar days later the plan's dates may be than an open ticket's,
	// before the ticket is rescheduled. It can't be negative.
	ToleranceDays int `json:",omitempty"`
}

// TaskID is a task's position in its hire's list.
type TaskID int64

// Status is where a task stands.
type Status string

const (
	StatusRequested Status = "requested" // In the plan, and not finished.
	StatusCompleted Status = "completed" // In the plan, and finished.
	StatusCanceling Status = "canceling" // A cancel was issued, but the work may still finish.
	StatusCanceled  Status = "canceled"
	StatusObsolete  Status = "obsolete" // Finished, and waiting to be reversed or unable to be.
	StatusReversing Status = "reversing"
	StatusReversed  Status = "reversed"
)

// Schedule says when to do a task, or to reverse it once that has been issued.
type Schedule struct {
	Begin, Due Day
	// WaitsFor has the tasks that have to be completed before it begins. But a wait for old work of
	// its own template only ends when that's canceled or reversed, and not when it's completed.
	WaitsFor []TaskID
}

// Task is one piece of work that was requested. Store it, and pass it back unchanged.
type Task struct {
	ID         TaskID
	Template   string
	MadeFor    Hire // The hire's details when it was requested.
	DependsOn  []TaskID
	Reversal   *Reversal // The first that its template gave, when it was requested or since.
	Status     Status
	Schedule   Schedule
	ReportedOn *Day // The date of the last report that changed its status.
}

// Outcome is what a ticket system can say of a task.
type Outcome string

const (
	Completed Outcome = "completed"
	Canceled  Outcome = "canceled"
	Reversed  Outcome = "reversed"
)

// Report says what happened to a task, and when.
type Report struct {
	Task    TaskID
	Outcome Outcome
	On      Day // It has to be after 1970-01-01.
}

// Action is what a ticket system is told to do with a task.
type Action string

const (
	Cancel     Action = "cancel"
	Reverse    Action = "reverse"
	Request    Action = "request"
	Reschedule Action = "reschedule"
)

// Instruction is about Adjustment.Tasks[Task], which has the dates and other details.
type Instruction struct {
	Action Action
	Task   TaskID
}

// Link is the soonest that a task can be done, or undone if its status isn't StatusRequested.
type Link struct {
	Task       TaskID
	Begin, End Day
}

// Shortfall is a start date that can't be met. Each link of Chain waits for the one before it.
type Shortfall struct {
	DaysLate int
	Chain    []Link
}

// Conflict warns that reversing one task may take away the planned task of the same template.
// A person should check that the hire still has that work once the reversal is done.
type Conflict struct{ Reversing, Planned TaskID }

// Adjustment is the answer to one call of Adjust.
type Adjustment struct {
	Tasks        []Task        // Every task so far, to pass to the next call.
	Instructions []Instruction // What to tell the ticket systems, in order.
	Shortfall    *Shortfall    // Nil if the start date can be met.
	Conflicts    []Conflict    // In rising order of Reversing, and usually empty.
}
