package main

import (
	"encoding/json"
	"maps"
	"slices"
	"strings"
	"testing"
)

// What a field means if it's left out. Every other field has to be given.
var defaults = map[string]any{
	"parties": []any{}, "flights": []any{}, "connection_times": []any{}, "may_enter_at": []any{},
	"terminal": "", "from_terminal": "", "to_terminal": "",
	"extra_minutes": 0, "priority": 0, "needs_entry": false, "on_lap": false,
	"booked": []any{}, "cancelled": false, "max_delay_minutes": 0,
}

// The lists that can't be empty if anyone has a booking, with the words for that.
var neededByBookings = map[string]string{"flights": "isn't listed", "connection_times": "has no connection time"}

// eachField runs a test on every field of the samples, at any depth. The test may change the field's
// object, and `input` returns the whole request as it then stands.
func eachField(t *testing.T, test func(t *testing.T, object map[string]any, name string, input func() string)) {
	var request any
	input := func() string {
		text, _ := json.Marshal(request)
		return string(text)
	}

	var visit func(value any)
	visit = func(value any) {
		switch value := value.(type) {
		case []any:
			for _, item := range value {
				visit(item)
			}
		case map[string]any:
			original := maps.Clone(value)
			for _, name := range slices.Sorted(maps.Keys(original)) {
				t.Run(name, func(t *testing.T) { test(t, value, name, input) })
				clear(value)
				maps.Copy(value, original)
				visit(value[name])
			}
		}
	}
	for _, name := range samples {
		if err := json.Unmarshal([]byte(testData(t, name+".json")), &request); err != nil {
			t.Fatal(err)
		}
		visit(request)
	}
}

func TestNoFieldIsGuessed(t *testing.T) {
	eachField(t, func(t *testing.T, object map[string]any, name string, input func() string) {
		delete(object, name)
		without := input()
		meaning, isOptional := defaults[name]
		if !isOptional {
			expectRefusal(t, without, name)
			object[name] = nil
			expectRefusal(t, input(), name)
			return
		}

		object[name] = meaning
		if words, isNeeded := neededByBookings[name]; isNeeded && strings.Contains(without, `"booked"`) {
			expectRefusal(t, without, words)
			expectRefusal(t, input(), words)
			return
		}
		if got, want := sheetFor(t, without), sheetFor(t, input()); got != want {
			t.Errorf("got\n%s\nwant\n%s", got, want)
		}
	})
}

func TestNoFieldIsGivenTwice(t *testing.T) {
	eachField(t, func(t *testing.T, object map[string]any, name string, input func() string) {
		again := strings.ToUpper(name)
		object[again] = object[name]
		expectRefusal(t, input(), again)
		expectRefusal(t, strings.Replace(input(), again, name, 1), name)
	})
}
