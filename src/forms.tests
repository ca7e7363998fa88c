fn stored_switch(edit forms: Forms, stake: Int) -> Value {
  var left: List<Value> = [number(stake)], right: List<Value> = [number(-stake)]
  forms.store(edit left, edit right)
}

// No real board is known to make two hashes collide, so this one is planted.
test "forms whose hashes collide are still stored once each" {
  var forms = Forms.new(), scratch = Forms.new()
  form = stored_switch(edit scratch, 2).form
  key = hash_all(hash_all(1, scratch.left(form)) +% 1, scratch.right(form)) | 1
  expect scratch.by_hash.get(key) == form

  first = stored_switch(edit forms, 1)
  forms.by_hash.put(key, first.form)
  second = stored_switch(edit forms, 2)
  expect second.form != first.form and forms.count() == 3
  expect stored_switch(edit forms, 1) == first and stored_switch(edit forms, 2) == second
}
