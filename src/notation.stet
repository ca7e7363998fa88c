// Writes values in the usual notation, in ASCII: 3/4, *2, 1^* or {2|{0|-1}}.
import ./dyadic
import ./forms { FormId, Forms, Value }

// A number plus `ups` copies of ^, which is {0|*}, plus the nimber *stars. It needs no braces.
data Name { ups: Int, stars: Int }

const nothing = Name { ups: 0, stars: 0 }
const star = Name { ups: 0, stars: 1 }

// Written out, a value can be exponentially larger than it is in memory. So one whose text would
// pass `width` bytes is given a label, such as G1, and can be spelled out on a line of its own.
pub type Writer {
  forms: read Forms,
  width: Size,
  labeled: Map<FormId, (Size, Value)> = Map(),  // each label's number, and what it stands for
  undefined: Deque<Value> = Deque(),
  names: Map<FormId, Name?> = Map(),
}

pub fn Writer.new(forms: read Forms, width: Size) -> Writer { Writer { forms, width } }

pub fn Writer.has_labels(self) -> Bool { not @labeled.is_empty() }

// Returns the value's text, or else a label and the number to add to it.
pub fn Writer.text(edit self, value: Value) -> Text {
  // A label is defined by its value's options, and a number's aren't stored.
  if value.is_number() { return dyadic.text(value.left_stop()) }
  if @text_within(value, @width) is some(text) { return text }
  if not @labeled.has(value.form) { @undefined.push_back(value) }
  next = @labeled.size + 1
  (label, original) = @labeled.get_or_insert(value.form, (next, value))
  offset = value.left_stop() - original.left_stop()
  sign = if offset > 0 { "+" } else { "-" }
  if offset == 0 { "G{label}" } else { "G{label}{sign}{dyadic.text(offset.abs())}" }
}

// Spells out the next label that's been used, which may use more of them.
pub fn Writer.next_definition(edit self) -> Text? {
  value = try @undefined.pop_front()
  (label, _) = @labeled.get(value.form) else panic("only labeled values wait to be defined")
  (left, right) = options_of(@forms, value)
  left_texts = left.map(option => @text(option))
  right_texts = right.map(option => @text(option))
  "G{label} = {in_braces(left_texts, right_texts)}"
}

fn Writer.text_within(edit self, value: Value, width: Int) -> Text? {
  if width <= 0 { return none }
  text = if @name_of(value) is some(name) {
    named(value, name)
  } else {
    try @braced_within(value, width)
  }

  if text.size <= width { text } else { none }
}

fn Writer.braced_within(edit self, value: Value, width: Int) -> Text? {
  (left, right) = options_of(@forms, value)
  var texts = List<Text>(), room = width - "\{}".size
  for option in left + right {
    text = try @text_within(option, room)
    room -= text.size + ",".size
    texts.push(text)
  }

  in_braces(texts[..left.size], texts[left.size..])
}

// Options are sorted by their text, so that it doesn't depend on which was stored first.
fn in_braces(left: [Text], right: [Text]) -> Text {
  "\{{left.sorted().join(",")}|{right.sorted().join(",")}}"
}

fn named(value: Value, name: Name) -> Text {
  base = value.left_stop()
  number = if base != 0 or name == nothing { dyadic.text(base) } else { "" }
  "{number}{counted(if name.ups > 0 { "^" } else { "v" }, name.ups.abs())}{counted("*", name.stars)}"
}

table counted(symbol: Str, count: Int) -> Text {
  _ | 0 => ""
  _ | 1 => "{symbol}"
  _ | _ => "{symbol}{count}"
}

fn Writer.name_of(edit self, value: Value) -> Name? {
  if value.is_number() { return nothing }
  if value.left_stop() != value.right_stop() { return none }
  if @names.get(value.form) is some(known) { return known }
  name = @name_by_options(value)
  @names[value.form] = name
  name
}

fn Writer.name_by_options(edit self, value: Value) -> Name? {
  (left, right) = options_of(@forms, value)
  var names = List<Name>()
  for option in left + right {
    if option.left_stop() != value.left_stop() { return none }
    names.push(try @name_of(option))
  }

  name_from(
    names[..left.size].sorted_by(name => name.stars),
    names[left.size..].sorted_by(name => name.stars),
  )
}

// These are the canonical forms of all the games that have names.
fn name_from(left: [Name], right: [Name]) -> Name? {
  nimbers = List.filled_by(left.size, stars => Name { ups: 0, stars })
  if left == nimbers and right == nimbers { return Name { ups: 0, stars: left.size } }
  if left == [nothing, star] and right == [nothing] { return Name { ups: 1, stars: 1 } }
  if left == [nothing] and right == [nothing, star] { return Name { ups: -1, stars: 1 } }
  if left == [nothing] and right is [option] and option.ups >= 0 {
    return Name { ups: option.ups + 1, stars: option.stars ^ 1 }
  }

  if right == [nothing] and left is [option] and option.ups <= 0 {
    return Name { ups: option.ups - 1, stars: option.stars ^ 1 }
  }

  none
}

fn options_of(forms: Forms, value: Value) -> (List<Value>, List<Value>) {
  left = forms.left(value.form).map(option => option.shifted(value.ceiling))
  right = forms.right(value.form).map(option => option.shifted(value.ceiling))
  (left, right)
}
