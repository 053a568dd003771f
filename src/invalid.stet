// A mistake in one of the analyst's three files, which stops the run.

// `message` begins with the line's number, if it's about one. Whoever reports it names the file.
pub data Invalid { message: Text }
