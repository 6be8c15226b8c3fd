import ./formats { decode, encode }

const root = tree.Root { address: tree.Address { at: 0, size: 100, checksum: 0 }, height: 0 }

fn Manifest.live_in(self, segment: Size) -> List<Int> {
  List.filled_by(10, i => i).filter(document => @is_live(Place { segment, document }))
}

fn amended() -> Manifest {
  var manifest = Manifest()
  manifest.add_batch(root, ["a", "b"], [], [none, none])
  manifest.add_batch(root, ["a", "c", "a"], [Place { segment: 1, document: 0 }], [none, none, none])
  manifest
}

test "only the latest text of each id is live" {
  expect amended().live_in(1) == [1] and amended().live_in(2) == [1, 2]
  expect amended().segments[2].live_count() == 2
}

test "a manifest reads back, unless a byte is changed or missing" {
  var saved = encode(amended())
  expect decode(saved) == amended()
  at = each(0..saved.size)
  expect decode(saved[..at]) is none
  saved[at] ^= 1
  expect decode(saved) is none
}

test "a merge leaves out the dead, and keeps up with changes made while it runs" {
  var manifest = amended()
  manifest.begin_merge([1, 2])
  expect sources_of((try manifest.merge).inputs).map(place => (place.segment, place.document))
    == [(1, 1), (2, 1), (2, 2)]

  manifest.withdraw(["b"], [Place { segment: 1, document: 1 }])
  manifest.add_batch(root, ["a"], [Place { segment: 2, document: 2 }], [none])
  expect decode(encode(manifest)) == manifest
  manifest.finish_merge(root)
  expect manifest.segments.keys().sorted() == [3, 4]
  expect manifest.live_in(3) == [1] and manifest.live_in(4) == [0]
}

test "a merge of nothing but dead documents leaves no segment" {
  var manifest = Manifest()
  manifest.add_batch(root, ["a"], [], [none])
  manifest.withdraw(["a"], [Place { segment: 1, document: 0 }])
  manifest.begin_merge([1])
  expect manifest.needs_file(1) and manifest.needs_file(2)
  manifest.finish_merge(root)
  expect not manifest.needs_file(1) and not manifest.needs_file(2)
}

test "a manifest keeps its rules and dates, and no damage to its first line gives it others" (
  rules: Rules,
  ids: List<Text>,
  dates: List<Date?>,
) {
  var manifest = Manifest { rules }
  manifest.add_batch(root, ids, [], dates)
  intact = encode(manifest)
  expect decode(intact) == manifest
  for at in 0..=intact.find_or_end('\n') {
    for byte in 0..=255 {
      var damaged = copy intact
      damaged[at] = u8(byte)
      expect damaged == intact or decode(damaged) is none
    }
  }
}

fn in_year(year: Int) -> Date { Date.read("{year}-01-01") else panic("it has four digits") }

fn Manifest.date_text(edit self, place: Place, date: Date) {
  @set_dates(Map.of_pairs([("id", place)]), Map.of_pairs([("id", date)]))
}

test "a merge gives each copy the date that its original has at the switch" {
  var manifest = Manifest()
  manifest.add_batch(root, ["a", "b", "c"], [], [in_year(2001), in_year(2002), none])
  manifest.add_batch(root, ["d", "a"], [Place { segment: 1, document: 0 }], [none, in_year(2003)])
  manifest.begin_merge([1, 2])
  manifest.date_text(Place { segment: 1, document: 1 }, in_year(2004))
  manifest.date_text(Place { segment: 2, document: 0 }, in_year(2005))
  manifest.finish_merge(root)
  expect List.filled_by(4, document => manifest.dates.get(Place { segment: 3, document }))
    == [in_year(2004), none, in_year(2005), in_year(2003)]
}

test "a manifest has one of the formats with dates just while it holds some" {
  (rules, undated, dated) = each((Rules.as_filed, "1", "3"), (Rules.spelled_out, "2", "4"))
  var manifest = Manifest { rules }
  manifest.withdraw(["gone"], [])
  manifest.add_batch(root, ["a", "b", "gone"], [], [none, none, in_year(2001)])
  expect encode(manifest).starts_with("patents index {undated}\n")

  place = Place { segment: 1, document: 1 }
  manifest.date_text(place, in_year(2002))
  expect encode(manifest).starts_with("patents index {dated}\n")

  manifest.begin_merge([1])
  manifest.withdraw(["b"], [place])
  manifest.finish_merge(root)
  expect encode(manifest).starts_with("patents index {undated}\n")
}
