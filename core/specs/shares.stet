// What it means for a position of a run to enter a merge twice. Nothing here runs.
import ../order { Outline }
import ../runs { Share }
import ../spans { Span }
import ./positions { count_alike }

pub spec fn times_entered(shares: [Share], run: Int, position: Int) -> Int {
  claim result >= 0

  shares.sum(share => if share.run == run { share.outline.times_used(position) } else { 0 })
}

// A batch's share of its run. Only its positions are ever counted, so any keys will do. The order
// of the real keys is in `Runs.places_in`.
pub spec fn of_batch(run: Int, start: Size, size: Size) -> Share {
  require Int.min_value() <= run <= Int.max_value()

  claim every each: Int {
    every at: Int {
      times_entered([result], each, at) == Int(each == run and start <= at < start + size)
    }
  }

  span = Span { start, end: start + size, first_key: 0, last_key: 0 }
  Share { run, outline: Outline { spans: [span], reused_at: none, misplaced_at: none } }
}

pub spec fn has_reuse(shares: [Share]) -> Bool {
  opaque

  claim if shares.size == 0 { not result }

  any run: Int {
    any position: Int { times_entered(shares, run, position) > 1 }
  }
}

pub spec fn is_first_reuse(shares: [Share], run: Int, position: Int) -> Bool {
  times_entered(shares, run, position) > 1 and every other: Int {
    every at: Int {
      times_entered(shares, other, at) <= 1 or (run, position) <= (other, at)
    }
  }
}

// Whether either would have a reuse just if the other did, whatever was added to both.
pub spec fn reuse_alike(a: [Share], b: [Share]) -> Bool {
  opaque

  claim if result { has_reuse(a) == has_reuse(b) }

  (has_reuse(a) and has_reuse(b)) or every run: Int {
    every at: Int {
      count_alike(times_entered(a, run, at), times_entered(b, run, at))
    }
  }
}

pub proof fn add_up(a: [Share], b: [Share]) {
  claim every run: Int {
    every at: Int {
      times_entered(a + b, run, at) == times_entered(a, run, at) + times_entered(b, run, at)
    }
  }

  claim if has_reuse(a) or has_reuse(b) { has_reuse(a + b) }
}

pub proof fn combine(a: [Share], like_a: [Share], b: [Share], like_b: [Share]) {
  require reuse_alike(a, like_a), reuse_alike(b, like_b)

  claim reuse_alike(a + b, like_a + like_b)

  add_up(a, b)
  add_up(like_a, like_b)
}
