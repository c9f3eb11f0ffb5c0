// Why `replay` can stop at the first illegal move.
part of problem

proof fn legal_moves_begin_legally<P: Problem>(problem: P, moves: [P.Move], count: Int) {
  require 0 <= count <= moves.size
  claim if is_legal(problem, moves) { is_legal(problem, moves[..count]) }

  if count < moves.size {
    legal_moves_begin_legally(problem, moves[..moves.size - 1], count)
  }
}
