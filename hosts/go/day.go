package newhire

import "time"

// Day is a calendar date, counted from 1970-01-01, so day+7 is a week later.
// It's printed and stored as 2027-02-01.
type Day int64

const secondsPerDay = 24 * 60 * 60

var firstDay = Date(0, time.January, 1)

// Date returns the given calendar date.
func Date(year int, month time.Month, day int) Day {
	return Day(time.Date(year, month, day, 0, 0, 0, 0, time.UTC).Unix() / secondsPerDay)
}

// DayOf returns the date of t in t's own time zone.
func DayOf(t time.Time) Day { return Date(t.Date()) }

func (d Day) String() string {
	return time.Unix(int64(d)*secondsPerDay, 0).UTC().Format(time.DateOnly)
}

func (d Day) MarshalText() ([]byte, error) { return []byte(d.String()), nil }

func (d *Day) UnmarshalText(text []byte) error {
	t, err := time.Parse(time.DateOnly, string(text))
	if err == nil {
		*d = DayOf(t)
	}
	return err
}
