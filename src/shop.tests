// Helpers that write logs for the demo's schema, in which users have orders.
import ./rows { RowId }
import ./schema { Schema }
import ./seals
import ./transactions { Transaction }

pub const schema_json: [u8] = embed "../demo/schema.json"

pub fn shop() -> Schema {
  schema.parse(schema_json.utf8_lossy()) catch e { panic("{e.reason}") }
}

// A row as a log has it.
pub data Image { table: Text, json: Text }

pub fn user(id: Int, email: Str?, name: Str = "") -> Image {
  quoted = if email is some(text) { "\"{text}\"" } else { "null" }
  Image { table: "users", json: "\{\"id\":{id},\"email\":{quoted},\"name\":\"{name}\"}" }
}

pub fn order(id: Int, owner: Int?, item: Str = "") -> Image {
  number = if owner is some(user_id) { "{user_id}" } else { "null" }
  Image { table: "orders", json: "\{\"id\":{id},\"user\":{number},\"item\":\"{item}\"}" }
}

pub fn user_id(id: Int) -> RowId { RowId { table: 0, key: [:number(id)] } }

pub fn insert(row: Image) -> Text { "\{\"table\":\"{row.table}\",\"after\":{row.json}}" }
pub fn delete(row: Image) -> Text { "\{\"table\":\"{row.table}\",\"before\":{row.json}}" }

pub fn update(from: Image, to: Image) -> Text {
  "\{\"table\":\"{from.table}\",\"before\":{from.json},\"after\":{to.json}}"
}

pub fn line(seq: Int, changes: [Text]) -> Text {
  "\{\"seq\":{seq},\"changes\":[{changes.join(",")}]}\n"
}

// A log of transactions that have these numbers, and no changes.
pub fn empties(numbers: [Int]) -> Text { numbers.map(seq => line(seq, [])).join("") }

// The log as the program seals it. Tests of the seals themselves work out their own.
pub fn sealed(log: Str) -> Text {
  log.lines().map(text => seals.seal(text).utf8_lossy()).join("")
}

pub fn transaction(seq: Int, changes: [Text]) -> Transaction {
  transactions.parse(shop(), line(seq, changes)) catch e { panic("{e.reason}") }
}
