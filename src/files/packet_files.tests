// The claims on what's read and written are in terms of these two.
test "no name leads out of its folder" (name: Text) {
  expect lock_path("out").display() == "out/"
  expect not entry_path("out", each("", ".", "..", "../x", "/x", "a/b")).is_valid()
  expect entry_path("out", "00000.pkt").display() == "out/00000.pkt"
  if entry_path("out", name).is_valid() {
    expect name != ".." and not name.has('/') and entry_path("out", name).display() == "out/{name}"
  }
}
