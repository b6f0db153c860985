package main

import (
	"os"
	"os/exec"
	"strings"
	"testing"
)

func TestTheReadmeShowsThisProgramAndItsOutput(t *testing.T) {
	readme, err := os.ReadFile("../../README.md")
	must(err)
	source, err := os.ReadFile("main.go")
	must(err)
	output, err := exec.Command("go", "run", ".").Output()
	must(err)

	for _, block := range []string{"```go\n" + string(source) + "```", "```text\n" + string(output) + "```"} {
		if !strings.Contains(string(readme), block) {
			t.Errorf("README.md should have this:\n%s", block)
		}
	}
}
