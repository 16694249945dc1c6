test "a path is cut into its parent and its name at its last slash" {
  (path, parent, name) = each(("a", "", "a"), ("d/a", "d", "a"), ("d/é/a", "d/é", "a"))
  expect parent_of(path) == parent and name_of(path) == name
}
