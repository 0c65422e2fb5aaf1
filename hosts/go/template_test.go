package newhire

import (
	"errors"
	"math"
	"reflect"
	"strings"
	"testing"
)

func TestFaultyDaysNameTheirTemplateAndField(t *testing.T) {
	access := Template{ID: "access", TiedTo: Ties{Role: true}, LeadDays: 1, Reversal: &Reversal{LeadDays: 1}}
	for detail, desk := range map[string]Template{
		"lead time (LeadDays) of -1, which is negative":                     {LeadDays: -1},
		"margin (MarginDays) of -1, which is negative":                      {MarginDays: -1},
		"tolerance (ToleranceDays) of -1, which is negative":                {ToleranceDays: -1},
		"reversal's lead time (Reversal.LeadDays) of -1, which is negative": {Reversal: &Reversal{LeadDays: -1}},
		"lead time (LeadDays) of 10000000, which is over 3652424":           {LeadDays: 10_000_000},
	} {
		desk.ID, desk.Roles.Only = "desk", []string{"engineer"}
		for _, role := range []string{"engineer", "sales"} {
			_, err := Adjust([]Template{access, desk}, Hire{Role: role, Start: march(20)}, nil, nil, march(1))
			expectRefusal(t, err, ErrTemplates, `"desk" has a `+detail)
		}
	}
}

// eachNumber visits every integer in a struct, at any depth, with a name such as "Reversal.LeadDays".
func eachNumber(prefix string, record reflect.Value, visit func(name string, field reflect.Value)) {
	for i := range record.NumField() {
		name, field := prefix+record.Type().Field(i).Name, record.Field(i)
		if field.Kind() == reflect.Pointer {
			field.Set(reflect.New(field.Type().Elem()))
			field = field.Elem()
		}
		if field.CanInt() {
			visit(name, field)
		} else if field.Kind() == reflect.Struct {
			eachNumber(name+".", field, visit)
		}
	}
}

// This covers fields that are added later too.
func TestEachNumberInATemplateIsAcceptedOrNamed(t *testing.T) {
	desk := Template{ID: "desk", Roles: Condition{Only: []string{"sales"}}}
	allDays := int64(Date(9999, 12, 31) - firstDay)
	eachNumber("", reflect.ValueOf(&desk).Elem(), func(name string, field reflect.Value) {
		for _, days := range []int64{math.MinInt, -1, 0, 1, allDays, allDays + 1, math.MaxInt} {
			field.SetInt(days)
			_, err := Adjust([]Template{desk}, engineer, nil, nil, march(1))
			if err == nil {
				continue
			}
			isNamed := strings.Contains(err.Error(), `"desk"`) && strings.Contains(err.Error(), "("+name+")")
			if !errors.Is(err, ErrTemplates) || !isNamed || (0 <= days && days <= allDays) {
				t.Errorf("got %v for a %s of %d", err, name, days)
			}
		}
		field.SetInt(0)
	})
}
