test "every kind of line" {
  layout = parse("""
    # Three radios in a room, and one down the hall.
    radio a b c

    radio far drift=-40 wakes=2.000001 leaves=30 start=eager  # a newcomer
    link a b c
    chain b c far loss=12.5
    link c b
    miss far c at=7.5
    """)
  expect layout.stations == [
    Station { name: "a" },
    Station { name: "b" },
    Station { name: "c" },
    Station { name: "far", drift: -40, wakes: 2_000_001, leaves: 30_000_000, is_eager: true },
  ]
  expect layout.links.keys() == [(0, 1), (0, 2), (1, 2), (2, 3)]
  expect layout.links.values().map(link => link.loss else 0.0) == [0.0, 0.0, 12.5, 12.5]
  expect layout.misses == [Miss { listener: 3, sender: 2, at: 7_500_000 }]
}

expect within_two_hops(parse("radio a b c d e f g\nchain a b c d e f g").neighbors(), 3)
  == Set.of([1, 2, 3, 4, 5])

expect within_two_hops(parse("radio a b").neighbors(), 1) == Set.of([1])

expect parse("radio a b\nlink a b loss=5\nchain b a loss=0").links.values() == [Link { loss: 0.0 }]

// A time is rounded to the nearest tick.
expect parse("radio a wakes=0.0000014 leaves=0.0000016").stations
  == [Station { name: "a", wakes: 1, leaves: 2 }]

test "weights, and changes with their options in either order" {
  layout = parse("""
    radio a weight=0
    radio b weight=100
    radio c
    change a c weight=7 at=2.5
    change c at=1 weight=0
    """)
  later = Change { weight: 7, at: 2_500_000 }
  expect layout.stations == [
    Station { name: "a", weight: 0, changes: [later] },
    Station { name: "b", weight: 100 },
    Station { name: "c", changes: [later, Change { weight: 0, at: cycle }] },
  ]
}

expect parse("radio a b place=steady\nradio c place=free\nradio d").stations
    .map(each => each.is_steady)
  == [true, true, false, false]

table Mistake | line: Str                   | message: Str {
  keyword     | "node c"                    | "expected radio, link, chain, miss or change, but found node"
  no_name     | "radio drift=1"             | "expected a name"
  same_name   | "radio a"                   | "there's already a radio named a"
  odd_name    | "radio c,d"                 | "a name may have only ASCII letters, digits, _ and -"
  option      | "radio c loss=1"            | "expected drift, wakes, leaves, start, place or weight, but found loss="
  repeat      | "radio c wakes=1 wakes=2"   | "wakes is given twice"
  drift       | "radio c drift=10001"       | "drift must be a whole number from -10000 to 10000"
  early       | "radio c wakes=-1"          | "wakes must be a number of cycles from 0 to 1000000000"
  late        | "radio c leaves=1e300"      | "leaves must be a number of cycles from 0 to 1000000000"
  never_on    | "radio c wakes=3 leaves=3"  | "a radio must wake before it leaves"
  start       | "radio c start=now"         | "start must be eager or listening"
  one_end     | "link a"                    | "expected at least two radios"
  stranger    | "chain a c"                 | "no earlier line has a radio named c"
  itself      | "link a b a"                | "a radio can't be linked to itself"
  loss        | "link a b loss=nan"         | "loss must be a number from 0 to 100"
  no_time     | "miss a b"                  | "expected miss LISTENER SENDER at=CYCLE"
  no_link     | "miss a b at=1"             | "no earlier line links a and b"
  heavy       | "radio c weight=101"        | "weight must be a whole number from 0 to 100"
  negative    | "radio c weight=-1"         | "weight must be a whole number from 0 to 100"
  fraction    | "change a weight=1.5 at=1"  | "weight must be a whole number from 0 to 100"
  bad_time    | "change a weight=1 at=-1"   | "at must be a number of cycles from 0 to 1000000000"
  unknown     | "change a c weight=1 at=1"  | "no earlier line has a radio named c"
  nobody      | "change weight=1 at=1"      | "expected change NAME... weight=N at=CYCLE"
  only_weight | "change a weight=1"         | "expected change NAME... weight=N at=CYCLE"
  only_time   | "change a at=1"             | "expected change NAME... weight=N at=CYCLE"
  extra       | "change a weight=1 at=1 x=" | "expected change NAME... weight=N at=CYCLE"
  place       | "radio c place=fixed"       | "place must be steady or free"
  no_place    | "radio c place="            | "place must be steady or free"
  link_place  | "link a b place=steady"     | "expected loss, but found place="
  chain_place | "chain a b place=free"      | "expected loss, but found place="
  miss_place  | "miss a b at=1 place=free"  | "expected miss LISTENER SENDER at=CYCLE"
  new_place   | "change a place=free at=5"  | "expected change NAME... weight=N at=CYCLE"
}

test "a mistake is reported with its line" {
  mistake = each(Mistake.all)
  expect parse("radio a b\n{mistake.line}") fails LayoutError { line_number: 2, message }
    and message == mistake.message
}

test "a damaged layout is read or refused, and never panics" (position: u16, new_byte: u8) {
  text = "radio a b drift=5 wakes=1 leaves=2 weight=10\nlink a b loss=3\nmiss a b at=1\n"
    + "change a weight=100 at=3"
  var bytes = copy text.bytes
  bytes[Int(position) % bytes.size] = new_byte
  _ = parse(bytes.utf8_lossy()) catch _ { return }
}
