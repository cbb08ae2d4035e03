fn listed(top: Str, field: Str) -> List<Text> {
  paths_below(top, "36 35 98:0 /app/source {field} rw shared:1 - ext4 /app/device rw\n").keys()
}

test "the table's paths are read as the kernel writes them" {
  expect listed("/app", "/app/old/photos") == ["old/photos"]
  expect listed("/", "/home") == ["home"]
  expect listed("/my app", `/my\040app/a\011b\012c\134d`) == ["a\tb\nc\\d"]
  expect listed("/app", `/app/\134040`) == [`\040`]
  expect listed("/app", "/app/a\rb") == ["a\rb"]
}

test "a mount at the folder, above it or beside it isn't below it" {
  expect listed("/opt/app", each("/opt/app", "/opt", "/", "/opt/apps/x", "/srv/opt/app/x")) == []
}
