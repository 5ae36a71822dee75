package testclock

import (
	"bytes"
	"io/fs"
	"os"
	"path/filepath"
	"testing"
)

// vendoringModule sets README.md's first program up, and vendors this package from a copy that it
// then removes. It returns the module's folder.
func vendoringModule(t *testing.T) string {
	source := t.TempDir()
	expect(t, os.CopyFS(source, os.DirFS(".")), nil)
	module := readmeModule(t, source)
	runGo(t, module, "mod", "vendor")
	expect(t, os.RemoveAll(source), nil)
	return module
}

func TestTheFirstProgramRunsFromAVendoredCopyAlone(t *testing.T) {
	expect(t, runGo(t, vendoringModule(t), "run", "."), readmeBlock(t, "text"))
}

// One build reads only some of these files, and another platform or flag may need the rest.
func TestAVendoredCopyHasEveryFileOfTheLibrary(t *testing.T) {
	vendored := filepath.Join(vendoringModule(t), "vendor", "testclock")
	err := filepath.WalkDir("lib", func(path string, entry fs.DirEntry, err error) error {
		if err != nil || entry.IsDir() {
			return err
		}
		copied, err := os.ReadFile(filepath.Join(vendored, path))
		if err != nil || !bytes.Equal(copied, must(os.ReadFile(path))) {
			t.Errorf("%s wasn't vendored", path)
		}
		return nil
	})
	expect(t, err, nil)
}
