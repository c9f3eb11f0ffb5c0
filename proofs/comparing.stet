// How scores and moves compare. The prover sees these at once for numbers, but has to be reminded
// of them when a user's scores or moves are collections. See `Bundles` in proved.stet.
part of leaders

pub proof fn scores_are_in_order<P: Problem>() {
  claim every a: P.Score, b: P.Score, c: P.Score {
    if a >= b and b >= c { a >= c }
  }

  claim every a: P.Score, b: P.Score {
    if a == a and b == b { (a > b) == not (a <= b) }
  }

  claim every a: P.Score, b: P.Score {
    if a > b { a >= b }
  }
}

proof fn equal_moves_are_alike<P: Problem>() {
  claim every a: List<P.Move>, b: List<P.Move>, c: List<P.Move> {
    if a == b and b == c { a == c }
  }

  claim every a: List<P.Move>, b: List<P.Move> {
    if a == b { b == a }
  }
}
