import ../samples { holding }

// Takes tonight's files as words. All of their folders are new.
fn described(from: Str, to: Str, tonight: Str) -> Rename {
  describe(from, to, Layout(holding(tonight.words().list()), _ => true), _ => true)
}

expect described("a/x/f", "b/x/f", "b/x/f") == :folder("a", "b")
expect described("a/x/f", "b/x/f", "a/g b/x/f") == :folder("a/x", "b/x")
expect described("a/f", "old/a/f", "g old/a/f") == :folder("a", "old/a")
expect described("a/f", "old/a/f", "old/a/f") == :folder("", "old")
expect described("a/f", "f", "f") == :folder("a", "")
expect described("a/f", "b/f", "a/g b/f") == :file("a/f", "b/f")
expect described("a/f", "b/g", "b/g") == :file("a/f", "b/g")
