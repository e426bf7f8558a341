package main

import (
	"os"
	"strings"
	"testing"
)

func TestWorkSheet(t *testing.T) {
	request, err := os.Open("testdata/doha.json")
	if err != nil {
		t.Fatal(err)
	}
	defer request.Close()
	want, err := os.ReadFile("testdata/doha.txt")
	if err != nil {
		t.Fatal(err)
	}

	var got strings.Builder
	if err := run(request, &got); err != nil {
		t.Fatal(err)
	}
	if got.String() != string(want) {
		t.Errorf("got\n%s\nwant\n%s", &got, want)
	}
}

func TestBadInputPrintsNoSheet(t *testing.T) {
	for input, message := range map[string]string{
		``:               "can't read the request",
		`{"partys": []}`: "partys",
		`{} {}`:          "more input",
		`{}`:             "bad request",
	} {
		var output strings.Builder
		err := run(strings.NewReader(input), &output)
		if err == nil || !strings.Contains(err.Error(), message) || output.Len() > 0 {
			t.Errorf("%q gave %v and %q, want an error that mentions %q", input, err, &output, message)
		}
	}
}
