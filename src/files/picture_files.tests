test "the id goes before the last dot of the file's own name" {
  for (out, name) in [
    ("desk.pgm", "desk-00c0ffee.pgm"),
    ("desk", "desk-00c0ffee"),
    ("desk.", "desk-00c0ffee."),
    ("desk.v2.pgm", "desk.v2-00c0ffee.pgm"),
    (".desk", ".desk-00c0ffee"),
    (".desk.pgm", ".desk-00c0ffee.pgm"),
    ("v1.2/desk", "v1.2/desk-00c0ffee"),
    ("v1.2/.desk", "v1.2/.desk-00c0ffee"),
    ("./a//../é.é", "./a//../é-00c0ffee.é"),
    ("/desk.pgm", "/desk-00c0ffee.pgm"),
    ("v1.2/", "v1.2/-00c0ffee"),
  ] {
    expect name_with_id(out, 0xc0ffee) == name
  }
}
