// The saves that this page couldn't read.
