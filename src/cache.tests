import ./examples { Example }

// These three take the same room.
const p2 = key_of("-x,y,-z")
const pm = key_of("x,-y,z")
const p_1 = key_of("-x,-y,-z")

fn key_of(text: Str) -> Generators { examples.closure_of(text).key() }

fn room_for(count: Int) -> Int { 3 * count * entry_bytes(p2, Frozen.of(Closure.of(p2))) }

// Looks the keys up in turn, and says of each whether its closure had been kept.
fn hits(max_bytes: Int, keys: [Generators]) -> List<Bool> {
  var cache = Cache.new(max_bytes)
  keys.map(key => {
    before = cache.reused
    _ = cache.closure_of(key)
    cache.reused > before
  })
}

test "a closure is computed once while there's room" {
  expect hits(room_for(2), [p2, pm, p2, pm]) == [false, false, true, true]
}

test "the closure that has gone unused for longest is dropped first" {
  expect hits(room_for(2), [p2, pm, p_1, pm, p2]) == [false, false, false, true, false]
  expect hits(room_for(2), [p2, pm, p2, p_1, p2, pm]) == [false, false, true, false, true, false]
}

test "a limit that's too small for one closure keeps none" {
  expect hits(each(0, room_for(1) - 1), [p2, p2]) == [false, false]
}

test "each answer is right, and the limit is kept" (wanted: List<Example>, max_bytes: u16) {
  var cache = Cache.new(max_bytes)
  for example in wanted {
    expect cache.closure_of(example.closure().key()) == Frozen.of(example.closure())
    expect cache.closures.entries.sum(entry => entry_bytes(entry.key, entry.value))
      == cache.used_bytes()
    expect 3 * cache.used_bytes() <= max_bytes
  }
}

// The least that any layout needs for the numbers, at 8 bytes each: 9 in a basis, and 12 in an
// operation.
fn bytes_of_numbers(operations: Int) -> Int { 8 * (9 + 12 * operations) }

// This counts by hand, since `entry_bytes` would agree with its own mistakes.
test "a closure is counted as its numbers, its key's two copies and a little more" {
  example = each(Example.all)
  key = example.closure().key()
  var cache = Cache.new(1 << 20)
  _ = cache.closure_of(key)

  numbers = bytes_of_numbers(example.order) + 2 * bytes_of_numbers(key.operations.size)
  expect cache.used_bytes() >= numbers + 160  // The Lru's page gives 160 bytes for an entry.
  expect cache.used_bytes() <= numbers * 5 / 4 + 400  // Allocations are rounded up.
}
