// The files in example/, for the tests that read JSON.

pub const agreements: [u8] = embed "../example/agreements.json"
pub const records: [u8] = embed "../example/journal.jsonl"

// Returns the agreements with a fee, and perhaps its start. Both are JSON, so that a test can give
// a bad one.
pub fn agreements_with_fee(fee: Str, from: Str? = none) -> List<u8> {
  var members = "\"failed_test_fee\": {fee}, "
  if from is some(start) { members.add("\"failed_test_fee_from\": {start}, ") }
  agreements.replace(`"grades"`, members + `"grades"`)
}
