// These digests come from the first version of the package, which was checked against the plain
// one.
table digest_of(style: Style) -> Int {
  :usual  => 3036902951182978312
  :trees  => -9186978099007451833
  :pieces => -5001554840577892672
}

test "a small server gets the same answers as ever" {
  set_time_limit(120s)
  style = each(Style.all)
  var server = Server.new(100, style)
  _ = server.collect()
  for _ in 1..20 {
    server.work()
    expect server.collect().stopped.size >= hoarders
  }

  expect server.digest == digest_of(style)
}
