package testclock

import (
	"bytes"
	"io/fs"
	"os"
	"os/exec"
	"path/filepath"
	"strings"
	"testing"
)

func runGo(t *testing.T, module string, args ...string) string {
	t.Helper()
	command := exec.Command("go", args...)
	command.Dir = module
	command.Env = append(os.Environ(), "GOFLAGS=", "GOWORK=off")
	output, err := command.CombinedOutput()
	if err != nil {
		t.Fatalf("go %s: %v\n%s", strings.Join(args, " "), err, output)
	}
	return string(output)
}

// vendoringModule sets a module up as README.md says, with its first example as a test, and vendors
// this package from a copy that it then removes. It returns the module's folder.
func vendoringModule(t *testing.T) string {
	source, module := t.TempDir(), t.TempDir()
	expect(t, os.CopyFS(source, os.DirFS(".")), nil)
	expect(t, os.WriteFile(filepath.Join(module, "readme_test.go"), must(os.ReadFile("readme_test.go")), 0o666), nil)
	runGo(t, module, "mod", "init", "user")
	runGo(t, module, "mod", "edit", "-require", "testclock@v0.0.0", "-replace", "testclock="+source)
	runGo(t, module, "mod", "vendor")
	expect(t, os.RemoveAll(source), nil)
	return module
}

func TestTheFirstExampleRunsFromAVendoredCopyAlone(t *testing.T) {
	if output := runGo(t, vendoringModule(t), "test", "-v"); !strings.Contains(output, "--- PASS: Example") {
		t.Errorf("the example didn't run:\n%s", output)
	}
}

// One build reads only some of these files, and another platform or flag may need the rest.
func TestAVendoredCopyHasEveryFileOfTheLibrary(t *testing.T) {
	vendored := filepath.Join(vendoringModule(t), "vendor", "testclock")
	err := filepath.WalkDir("lib", func(path string, entry fs.DirEntry, err error) error {
		if err != nil || entry.IsDir() {
			return err
		}
		copied, err := os.ReadFile(filepath.Join(vendored, path))
		if err != nil || !bytes.Equal(copied, must(os.ReadFile(path))) {
			t.Errorf("%s wasn't vendored", path)
		}
		return nil
	})
	expect(t, err, nil)
}
