// The requests and the replies. Each is one line of JSON, and README.md describes them.
import json { Json }
import ./values { Name, Payload }

pub const max_request_size = 1 << 20

// ## Requests

pub type Request = start(Start)

pub Request is Json { tag = :member("op") }

pub data Start { process: Name, input: Payload = "" }

// ## Replies

pub type Reply = ok | error(Failure)

pub Reply is Json { tag = :member("type") }

pub data Failure { error: Text, message: Text }

pub fn error_reply(error: Str, message: Str) -> Reply { :error(Failure { error, message }) }
