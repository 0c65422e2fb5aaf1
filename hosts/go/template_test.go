package newhire

import "testing"

func TestFaultyDaysNameTheirTemplateAndField(t *testing.T) {
	access := Template{ID: "access", TiedTo: Ties{Role: true}, LeadDays: 1, Reversal: &Reversal{LeadDays: 1}}
	for detail, desk := range map[string]Template{
		"lead time (LeadDays) of -1, which is negative":                     {LeadDays: -1},
		"margin (MarginDays) of -1, which is negative":                      {MarginDays: -1},
		"tolerance (ToleranceDays) of -1, which is negative":                {ToleranceDays: -1},
		"reversal's lead time (Reversal.LeadDays) of -1, which is negative": {Reversal: &Reversal{LeadDays: -1}},
		"lead time (LeadDays) of 10000000, which is over 3652424":           {LeadDays: 10_000_000},
	} {
		desk.ID, desk.Roles.Only = "desk", []string{"engineer"}
		for _, role := range []string{"engineer", "sales"} {
			_, err := Adjust([]Template{access, desk}, Hire{Role: role, Start: march(20)}, nil, nil, march(1))
			expectRefusal(t, err, ErrTemplates, `"desk" has a `+detail)
		}
	}
}
