// Something wrong in a layout or a log. Lines are counted from 1.
pub data Mistake { line: Int, message: Text }
