expect expand(`a.{b,c}.{d,e}`) == ["a.b.d", "a.b.e", "a.c.d", "a.c.e"]

test "a name is followed a member and a call at a time" {
  wait = find_module("uasyncio")?.member("Event")?.result()?.member("wait")
  expect wait?.role() == :may_pause(:event_set)
  expect find_module("utime")?.member("sleep_ms")?.role() == :blocks
  expect find_module("time")?.member("localtime") is none
  expect find_module("ssd1306") is none
}

test "no name has two roles" {
  var seen = Set<Text>()
  for (_, patterns) in catalog {
    for name in patterns.words().list().flat_map(pattern => expand(pattern)) {
      expect seen.add(name)
    }
  }
}

test "only a call that blocks, opens or may pause hands over a connection" {
  for name in handovers.keys() {
    expect name.role() is some(:blocks | :blocks_or_times_out | :opens | :may_pause(_))
  }
}
