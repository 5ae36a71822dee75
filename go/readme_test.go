package testclock

import (
	"os"
	"os/exec"
	"path/filepath"
	"strings"
	"testing"
)

func TestTheFirstProgramRunsAsShown(t *testing.T) {
	module := readmeModule(t, must(os.Getwd()))
	expect(t, runGo(t, module, "run", "."), readmeBlock(t, "text"))
}

// readmeModule sets README.md's first program up as it says, to use the package in the folder source.
// It returns the module's folder.
func readmeModule(t *testing.T, source string) string {
	module := t.TempDir()
	runGo(t, module, "mod", "init", "first")
	runGo(t, module, "mod", "edit", "-require", "testclock@v0.0.0", "-replace", "testclock="+source)
	expect(t, os.WriteFile(filepath.Join(module, "main.go"), []byte(readmeBlock(t, "go")), 0o666), nil)
	return module
}

// readmeBlock returns README.md's first fenced block in a language.
func readmeBlock(t *testing.T, language string) string {
	_, rest, found := strings.Cut(string(must(os.ReadFile("../README.md"))), "```"+language+"\n")
	if !found {
		t.Fatalf("README.md has no %s block", language)
	}
	block, _, _ := strings.Cut(rest, "```")
	return block
}

func runGo(t *testing.T, module string, args ...string) string {
	t.Helper()
	command := exec.Command("go", args...)
	command.Dir = module
	command.Env = append(os.Environ(), "GOFLAGS=", "GOWORK=off")
	output, err := command.CombinedOutput()
	if err != nil {
		t.Fatalf("go %s: %v\n%s", strings.Join(args, " "), err, output)
	}
	return string(output)
}
