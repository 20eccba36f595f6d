// How keys, problems, fields and names are written in an explanation or a `BadClear`.
import quarantine { BadClear, ClearFault, Record, required }
import ./helpers { line }

// Explains a lone record whose boss is missing.
fn missing_boss<K: Key + Copy + Owned + Shown>(boss: K) -> Text {
  quarantine.check([Record { key: none, references: [required("boss", boss)] }], Set())
    .explain(0, line)
}

test "a text key shows its stray space, its emptiness or its line break" {
  bosses: List<Text> = ["Ann ", "", "x\ny"]
  records: List<Record<Text>> = [Record { key: "Ann" }]
  report = quarantine.check(
    records + bosses.map(boss => Record { key: none, references: [required("boss", boss)] }),
    Set(),
  )

  expect [1, 2, 3].map(index => report.explain(index, line)) == [
    `line 2 requires "Ann " as its boss, which doesn't exist`,
    `line 3 requires "" as its boss, which doesn't exist`,
    `line 4 requires "x\ny" as its boss, which doesn't exist`,
  ]
}

test "a chain that ends at a disputed text key quotes it" {
  records: List<Record<Text>> = [
    Record { key: "c7" },
    Record { key: "o1", references: [required("customer", "c7")] },
    Record { key: none, references: [required("order", "o1")] },
  ]

  expect quarantine.check(records, Set<Text>.of(["c7"]), :hold_all).explain(2, line)
    == "line 3 requires line 2 as its order, which requires line 1 as its customer, "
      + `which has the key "c7", which already exists`
}

test "a line break in a problem is escaped, and its cause keeps the real one" {
  report = quarantine.check([Record<Text> { key: none, problem: "bad age: \"4\n2\"" }], Set())
  expect report.explain(0, line) == `line 1 is invalid: bad age: "4\n2"`
  expect report.verdicts[0] == :held(:invalid("bad age: \"4\n2\""))
}

type Id = product(Text)

type UserId = distinct Text

// A key that chooses its own text.
data Sku { code: Text }

Sku is Shown {
  fn text(self) -> Text { "SKU {@code}" }
}

test "a key that's a distinct Text is quoted" {
  expect missing_boss(UserId("Ann ")) == `line 1 requires "Ann " as its boss, which doesn't exist`
}

test "a key that isn't text reads as it's printed" {
  (sentence, key) = each(
    (missing_boss(7), "7"),
    (missing_boss(Char('a')), "a"),
    (missing_boss(Char('"')), `"`),
    (missing_boss((Text("Ann "), 7)), `("Ann ", 7)`),
    (missing_boss(Sku { code: "k 1" }), "SKU k 1"),
  )

  expect sentence == "line 1 requires {key} as its boss, which doesn't exist"
}

test "text inside a variant is quoted just once" {
  item = Record { key: none, references: [required("product", Id.product("kettel"))] }
  expect quarantine.check([item], Set()).explain(0, line)
    == `line 1 requires product("kettel") as its product, which doesn't exist`
}

// How each character should be written in a problem, a field or a name.
fn written(c: Char) -> Text {
  match Int(c) {
    0x0a => `\n`
    0..=0x1f | 0x7f => "\\x{Int(c).hex(2)}"
    0x80..=0x9f | 0x2028 | 0x2029 => "\\u\{{Int(c).hex(2)}\}"
    else => "{c}"
  }
}

fn bare(text: Str) -> Text { text.char_list().map(written).join("") }

fn quoted(text: Str) -> Text { "\"{bare(text.replace(`\`, `\\`).replace(`"`, `\"`))}\"" }

// Puts the text in every place where a caller's data reaches an explanation or a refusal.
fn expect_written_exactly(text: Text) {
  taken = "{text}1"
  shared = "{text}2"
  records: List<Record<Text>> = [
    Record { key: "root", problem: text },
    Record { key: "next", references: [required(text, "root")] },
    Record { key: none, references: [required(text, "next")] },
    Record { key: none, references: [required(text, "{text}?")] },
    Record { key: taken },
    Record { key: shared },
    Record { key: shared },
  ]

  report = quarantine.check(records, Set.of([taken]))
  word = bare(text)
  link = "requires {word} as its {word}, which"
  expect List.filled_by(records.size, index => report.explain(index, _ => text, max_links: 1)) == [
    "{word} is invalid: {word}",
    "{word} {link} is invalid: {word}",
    "{word} {link} ultimately requires {word}, which is invalid: {word}",
    "{word} requires {quoted("{text}?")} as its {word}, which doesn't exist",
    "{word} has the key {quoted(taken)}, which already exists",
    "{word} is accepted",
    "{word} has the key {quoted(shared)}, as {word} does",
  ]

  expect [missing_boss(text), missing_boss(Id.product(text)), missing_boss(Sku { code: text })]
    == [quoted(text), "product({quoted(text)})", "SKU {word}"].map(
      key => "line 1 requires {key} as its boss, which doesn't exist"
    )

  faults: List<ClearFault> = [
    :made_invalid(text),
    :left_dangling(text),
    :dropped_sound_link(text),
    :changed_part_of(text),
    :dropped_moved_link(text),
  ]
  for fault in faults { expect "{BadClear { index: 1, fault }}".ends_with(" {word}") }

  misdirected = BadClear { index: 1, fault: :moved_to_wrong_key(text) }
  expect "{misdirected}".ends_with(" has moved its {word} to the wrong key")
}

test "any text is written exactly, and on one line" (text: Text) { expect_written_exactly(text) }

test "control characters, separators and their neighbors are written exactly, and on one line" {
  for code in List.filled_by(0x100, n => n) + List.filled_by(0x10, n => 0x2020 + n) {
    c = Char.of(u32(code)) else panic("none of these is a surrogate")
    expect_written_exactly("{c}é{c}{c}")
  }
}
