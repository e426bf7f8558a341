package main

import (
	"os"
	"strings"
	"testing"
)

// Nobody has a booking in the first, and most do in the second. In the third, flights wait.
var samples = []string{"doha", "booked", "delayed"}

func TestWorkSheet(t *testing.T) {
	for _, name := range samples {
		if got, want := sheetFor(t, testData(t, name+".json")), testData(t, name+".txt"); got != want {
			t.Errorf("got\n%s\nwant\n%s", got, want)
		}
	}
}

func TestBadInputPrintsNoSheet(t *testing.T) {
	for input, message := range map[string]string{
		``:               "can't read the request",
		`{"partys": []}`: "partys",
		`{} {}`:          "more input",
		`{}`:             "bad request",
	} {
		expectRefusal(t, input, message)
	}
}

func sample(t *testing.T) string { return testData(t, "doha.json") }

func testData(t *testing.T, name string) string {
	t.Helper()
	text, err := os.ReadFile("testdata/" + name)
	if err != nil {
		t.Fatal(err)
	}
	return string(text)
}

func sheetFor(t *testing.T, input string) string {
	t.Helper()
	var output strings.Builder
	if err := run(strings.NewReader(input), &output); err != nil {
		t.Fatal(err)
	}
	return output.String()
}

func expectRefusal(t *testing.T, input, message string) {
	t.Helper()
	var output strings.Builder
	err := run(strings.NewReader(input), &output)
	if err == nil || !strings.Contains(err.Error(), message) || output.Len() > 0 {
		t.Errorf("got %v and a sheet of %d bytes, want just an error that mentions %q", err, output.Len(), message)
	}
}

func TestForgottenBagsAreNotTakenForNone(t *testing.T) {
	expectRefusal(t, strings.Replace(sample(t), `"checked_bags": 4,`, "", 1), "parties[0].checked_bags")
}

func TestSecondListOfPartiesIsRefused(t *testing.T) {
	// Omar isn't marked as able to enter, though the first traveler of the first list is.
	more := `"parties": [{"id": "Nasser", "destination": "NBO", "checked_bags": 1, "travelers": [{"name": "Omar"}],
		"arrival": {"airport": "DOH", "terminal": "", "time": "2027-01-08T01:10:00+03:00"}}],`
	expectRefusal(t, strings.Replace(sample(t), `"flights":`, more+`"flights":`, 1), "parties")
}

func TestStrandedPartyIsNotToldThatNoFlightsExist(t *testing.T) {
	// Flights go to London, but a day later they have all left.
	sheet := sheetFor(t, strings.Replace(sample(t), "08T00:55", "09T00:55", 1))
	want := "Rao (4) to LHR: STRANDED, as no route is still to leave, within the policy's limit on flights\n"
	if !strings.Contains(sheet, want) {
		t.Errorf("got\n%s\nwant the line\n%s", sheet, want)
	}
}
