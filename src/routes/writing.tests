import ../samples { for_children, inhaler, saying }

test "a device that's over the quota can change its bans, but can't add text" {
  var requirements = inhaler()
  requirements.kept.get_or_insert("kids", Set()).add("x".repeat(limits.statement_bytes.most))
  expect has_room(requirements, "kids", saying(for_children, [], ["IE", "US"]))
  expect has_room(requirements, "intro", saying("Read this.", ["IE"], []))
  expect not has_room(requirements, "kids", saying("{for_children}.", ["IE"], []))

  requirements.statements.swap_remove("kids")
  expect has_room(requirements, "children", saying(for_children, ["IE"], ["US"]))
  expect not has_room(requirements, "kids", saying(for_children, ["IE"], ["US"]))
}
