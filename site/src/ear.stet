// Solves a crossing as a listener must, from nothing but the sounds. It knows nothing of phrases or
// of the edits that were made, so it's a second opinion on what lineage.stet proves.
import ./song { Sound }

// Returns each order of `later`, as indexes, in which every song is one edit from the one before.
pub fn orders_that_fit(original: [Sound], later: [List<Sound>]) -> List<List<Int>> {
  ways_to_finish([], original, later)
}

fn ways_to_finish(order: [Int], latest: [Sound], later: [List<Sound>]) -> List<List<Int>> {
  if order.size == later.size { return [order.list()] }

  var ways = List<List<Int>>()
  for index, heard in later {
    if order.has(index) or not are_one_edit_apart(latest, heard) { continue }
    ways.append(ways_to_finish(order + [index], heard, later))
  }

  ways
}

// A listener can't tell which of two songs came first, so an edit counts in both directions.
pub fn are_one_edit_apart(a: [Sound], b: [Sound]) -> Bool {
  (shorter, longer) = if a.size <= b.size { (a, b) } else { (b, a) }
  differ_in_one_moan(a, b) or has_one_more_click(longer, shorter) or has_one_repeat(longer, shorter)
}

fn differ_in_one_moan(a: [Sound], b: [Sound]) -> Bool {
  at = a.common_prefix(b).size
  a.size == b.size
    and at < a.size
    and a[at] != :click
    and b[at] != :click
    and a[at + 1..] == b[at + 1..]
}

fn has_one_more_click(longer: [Sound], shorter: [Sound]) -> Bool {
  at = longer.common_prefix(shorter).size
  longer.get(at) == some(:click) and longer[at + 1..] == shorter[at..]
}

// Any stretch that begins with a moan might be taken for a phrase.
fn has_one_repeat(longer: [Sound], shorter: [Sound]) -> Bool {
  length = longer.size - shorter.size
  for end in max(length, 1)..=shorter.size {
    start = end - length
    if length > 0 and shorter[start] != :click and shorter[..end] + shorter[start..] == longer {
      return true
    }
  }

  false
}
