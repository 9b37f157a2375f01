import ./samples { program_of }

test "a time has up to three decimals" {
  expect parse(each(" 25 ms", "025.000  ms")) == :time(:micros(25_000))
  expect parse("0.4 ms") == :time(:micros(400)) and parse("0 ms") == :time(:micros(0))
  expect parse(each("86400000.001 ms", "99999999999999999999 ms")) == :time(:endless)
}

test "a time is read as it's shown" (micros: lengths.Micros) {
  expect parse(Length.micros(micros).text()) == :time(:micros(micros))
}

test "a count is whole and at least 1" {
  expect parse(each("1 lap", "1 laps", "01 lap")) == :laps(Laps { digits: "1" })
  expect parse("99999999999999999999 laps") == :laps(Laps { digits: "99999999999999999999" })
}

test "only a time in ms or a count of laps is a promise" {
  expect parse(each("", "soon", "25", "25ms", "25 s", "25 MS", "25 ms or so", "5 ms, 4 laps"))
    is none
  expect parse("{each("-1", "+1", ".5", "5.", "1.2345", "1.2.3", "1e3", "1_0", "٣")} ms") is none
  expect parse(each("0 laps", "-1 laps", "1.0 laps", "2 lap")) is none
}

test "text in a string is no comment" {
  source = """
    a = "# stallcheck: no"  # stallcheck: 1 ms
    b = f'''
    # stallcheck: no
    '''  # ask stallcheck: is this fine?
    \x0c
    #stallcheck: soon
    """
  promises = Promises.of(program_of(source))
  expect promises.by_line.keys() == [(0, 1)] and promises.failures == ["main.py:6: {forms}"]
}
