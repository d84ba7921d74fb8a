// The ways that a command can fail, apart from the file system's own errors. Each holds the message
// for the user.
pub type Problem =
  | refused(Text)  // The request was wrong, and nothing was changed.
  | damaged(Text)  // The database's files aren't as the engine left them.
