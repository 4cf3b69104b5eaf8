import ./depths { Length }
import ./sketches { sketch }

fn wanting(length: Length, count: Count? = none) -> Request {
  Request { line: 2, name: "A", length, count }
}

fn tops(core: Core, requests: [Request], kerf: Depth = 0) -> List<List<Int>> {
  cut_order(core, requests, kerf).map(found => found.map(specimen => Int(specimen.top)))
}

test "a request for all of any rock is cut as --length would be" {
  core = sketch("aaAabbxb a")
  length = each(1, 49, 100, 201)
  kerf = each(0, 3, 150)
  expect cut_order(core, [wanting(length)], kerf) == [specimens.propose(core, length, kerf)]
}

test "a request keeps to its rock and its depths, and may touch either limit" {
  expect tops(sketch("abab"), [Request { ..wanting(100), rock: "b" }]) == [[100, 300]]
  expect tops(sketch("aaaa"), [Request { ..wanting(50), from: 120, to: 223 }], 3) == [[120, 173]]
  expect tops(sketch("aaaa"), [Request { ..wanting(50), from: 120, to: 222 }], 3) == [[120]]
}

test "the shortest stretches are used first, and the shallower on a tie" {
  expect tops(sketch("aaaAaxb"), [wanting(30, 4), wanting(300, 1)]) == [[400, 430, 460, 600], [0]]
}

test "a stretch is measured within the request's depths" {
  expect tops(sketch("abbb"), [Request { ..wanting(50, 1), to: 199 }]) == [[100]]
}

test "a stretch is measured in full, even if its first specimen starts lower" {
  expect tops(sketch("ab"), [wanting(45, 1)], 10) == [[0]]
}

test "a specimen stays where it was laid out, and one that's dropped uses no rock" {
  expect tops(sketch("aab"), [wanting(95, 1), wanting(195)], 5) == [[200], [0]]
  expect tops(sketch("aab"), [wanting(64, 1), wanting(200)], 4) == [[204], [0]]
}

test "a saw's width is left on both sides of a specimen, even across other rock or a gap" {
  middle = Request { ..wanting(100, 1), rock: "b" }
  expect tops(sketch("abc"), [middle, wanting(98), wanting(97)], 3) == [[100], [], [0, 203]]
  expect tops(sketch("acbxa"), [middle, wanting(51), wanting(50)], 150) == [[200], [], [0, 450]]
}

test "a few specimens are chosen from trillions without listing the rest" {
  expect tops(sketch("aab", 1_000_000_000_000), [wanting(1, 2)])
    == [[2_000_000_000_000, 2_000_000_000_001]]
}

test "the largest numbers don't overflow" {
  requests = [wanting(1 << 56), wanting(1, Int.max_value()), wanting(1)]
  expect tops(sketch("ab", 1 << 55), requests, 1 << 56) == [[], [0], []]
}

test "a request is short below its count, or with none for all" {
  expect is_short(wanting(1, 3), 2) and not is_short(wanting(1, 3), 3)
  expect is_short(wanting(1), 0) and not is_short(wanting(1), 1)
}
