// The requests that a client can send, and the ways in which one can be refused.

pub const max_line_size = 64 << 10
const max_id_size = 128

// The name of a document or a parcel, which is one word of printable ASCII.
pub type Id = Text where 1 <= it.size <= max_id_size and it.bytes.all(byte => byte is '!'..='~')

pub type Request =
  | check(description: Text)
  | follow_reviews
  | publish(document: Id, description: Text)
  | correct(document: Id, description: Text)
  | locate(document: Id, description: Text)
  | dismiss(document: Id)
  | watch(parcel: Id, description: Text)
  | unwatch(parcel: Id)
  | parcels
  | pending
  | acknowledge(number: Int)

// A client is sent the case's name, after ERR.
pub type Refusal =
  | unknown_command
  | forbidden
  | bad_arguments
  | bad_id
  | conflict
  | not_found
  | over_quota

pub fn parse(line: Str) -> Request {
  (verb, arguments) = first_word(line)
  (id, description) = first_word(arguments)
  match verb.upper_ascii() {
    "CHECK" => :check(arguments)
    "PUBLISH" => :publish(parse_id(id), description)
    "CORRECT" => :correct(parse_id(id), description)
    "LOCATE" => :locate(parse_id(id), description)
    "DISMISS" => :dismiss(parse_id(arguments))
    "WATCH" => :watch(parse_id(id), description)
    "UNWATCH" => :unwatch(parse_id(arguments))
    "PARCELS" if arguments.is_empty() => :parcels
    "PENDING" if arguments.is_empty() => :pending
    "REVIEWS" if arguments.is_empty() => :follow_reviews
    "PARCELS" | "PENDING" | "REVIEWS" => fail Refusal.bad_arguments
    "ACK" => :acknowledge(arguments.to_int() else fail Refusal.bad_arguments)
    else => fail Refusal.unknown_command
  }
}

// Returns the first word and the rest, either of which may be empty.
fn first_word(text: Str) -> (Str, Str) {
  (word, rest) = text.trim().cut(' ')
  (word, (rest else "").trim())
}

fn parse_id(word: Str) -> Id { Id.of(word) else fail Refusal.bad_id }

expect parse(" publish  2027-1  N1/2 SEC 1 ") == :publish("2027-1", "N1/2 SEC 1")
expect parse("PUBLISH") fails :bad_id
expect parse("PUBLISH a\rb N1/2") fails :bad_id
expect parse("PUBLISH {"x".repeat(129)} N1/2") fails :bad_id
expect parse("PENDING farm") fails :bad_arguments
expect parse("") fails :unknown_command
