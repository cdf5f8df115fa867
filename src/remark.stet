// Something to tell the editor about a line of the manuscript.
pub data Remark { line: Int, message: Text }
