// Desk reads a request in JSON, and prints a work sheet for the transfer desk.
package main

import (
	"bytes"
	"encoding/json"
	"fmt"
	"io"
	"os"

	"transferdesk/recovery"
)

func main() {
	if len(os.Args) > 1 {
		fmt.Fprintln(os.Stderr, "usage: desk < request.json")
		os.Exit(2)
	}
	if err := run(os.Stdin, os.Stdout); err != nil {
		fmt.Fprintln(os.Stderr, "desk:", err)
		os.Exit(1)
	}
}

func run(input io.Reader, output io.Writer) error {
	text, err := io.ReadAll(input)
	if err != nil {
		return fmt.Errorf("can't read the request: %w", err)
	}

	var request recovery.Request
	decoder := json.NewDecoder(bytes.NewReader(text))
	decoder.DisallowUnknownFields()
	if err := decoder.Decode(&request); err != nil {
		return fmt.Errorf("can't read the request: %w", err)
	}
	if _, err := decoder.Token(); err != io.EOF {
		return fmt.Errorf("there's more input after the request")
	}

	// Go lets a missing or repeated field pass, so the plan is made from the text itself.
	proposals, err := recovery.PlanJSON(text)
	if err != nil {
		return err
	}
	_, err = io.WriteString(output, workSheet(request, proposals))
	return err
}
