test "what's recorded reads back" (saved: Progress) { expect read(json.encode(saved)) == saved }

test "an entry that would stop a strict reader is dropped alone" {
  deep = "[".repeat(100_000) + "]".repeat(100_000)
  spoiled = each("1e999", "99999999999999999999", `"\ud800"`, `{"a":1,"a":2}`, `4,"2":5`, deep)
  saved = read(`{"best":{"1":3,"2":` + spoiled + `,"3":1}}`)
  expect saved.map(it => json.encode(it)) == `{"best":{"1":3,"3":1}}`
}

test "a save with no results is empty, and not unreadable" {
  expect read(each("\{}", `{"best":{}}`, `{"best":null}`)) == Progress {}
  expect read(each("", "null", "3", `{"best":3}`)) is none
}
