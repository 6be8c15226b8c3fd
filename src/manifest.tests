const root = tree.Root { address: tree.Address { at: 0, size: 100, checksum: 0 }, height: 0 }

fn Manifest.live_in(self, segment: Size) -> List<Int> {
  List.filled_by(10, i => i).filter(document => @is_live(Place { segment, document }))
}

fn amended() -> Manifest {
  var manifest = Manifest()
  manifest.add_batch(root, ["a", "b"], [])
  manifest.add_batch(root, ["a", "c", "a"], [Place { segment: 1, document: 0 }])
  manifest
}

test "only the latest text of each id is live" {
  expect amended().live_in(1) == [1] and amended().live_in(2) == [1, 2]
  expect amended().segments[2].live_count() == 2
}

test "a manifest reads back, unless a byte is changed or missing" {
  var saved = amended().encode()
  expect decode(saved) == amended()
  at = each(0..saved.size)
  expect decode(saved[..at]) is none
  saved[at] ^= 1
  expect decode(saved) is none
}
