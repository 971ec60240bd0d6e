// What's wrong with a line, for the chef to read.
pub data Mistake { message: Text }
