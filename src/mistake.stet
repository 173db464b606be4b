// What's wrong with a pedigree file, in words for its author. Lines are counted from 1.
pub data Mistake { line: Int, message: Text }
