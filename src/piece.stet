// A piece of furniture, and the boards that are promised to it.
import ./units { BoardNumber, Name }

// They're kept lowest first, so that the order in which they were sent makes no difference.
pub type Boards = List<BoardNumber> where it.size <= 32 and are_rising(it)

pub fn are_rising(numbers: [BoardNumber]) -> Bool {
  every j in 0..numbers.size {
    every i in 0..j { numbers[i] < numbers[j] }
  }
}

pub data Piece { at: Moment, destination: Name, boards: Boards }
