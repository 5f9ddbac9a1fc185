// Limits the size of an error message about either kind of file.

// A message may quote its input, and there can be one for every row or value in a file. Without a
// limit, they could take far more memory than the file does.
pub const max_message_bytes = 400

// Cuts out the middle, since a message starts with what was expected and ends with what was found.
pub fn shorten(message: Str) -> Text {
  claim result.size <= max_message_bytes

  if message.size <= max_message_bytes { return message }
  side = (max_message_bytes - "...".size) / 2
  "{message.first_bytes(side)}...{message.last_bytes(side)}"
}

test "a long message keeps its start and its end" {
  expect shorten("é".repeat(200)) == "é".repeat(200)
  expect shorten("a{"é".repeat(200)}z") == "a{"é".repeat(98)}...{"é".repeat(98)}z"
}
