import ./core { drill }

table Damage | text: Str {
  no_site    | `{"label": {"site": "mars", "number": 1}}`
  no_number  | `{"label": {"site": "thaw", "number": 10000}}`
  no_label   | `{"marks": [70]}`
  fraction   | `{"label": {"site": "thaw", "number": 1}, "marks": [70.5]}`
  no_entry   | "null"
}

type Written = sound(Entry) | damaged(Damage)

test "every sound entry is read, in order, whatever lies around it" (written: List<Written>) {
  var texts = List<Text>(), entries = List<Entry>()
  for item in written {
    match item {
      :damaged(damage) => texts.push(damage.text)
      :sound(entry) => {
        texts.push(json.encode(entry))
        entries.push(entry)
      }
    }
  }

  expect Notebook.read("\{\"entries\": [{texts.join(", ")}]}") == Notebook { entries }
}

expect Notebook.read(each("", "[]", `{"entries": 3}`, `{"entries": [`)) is none

test "an old save's marks are all sure, and a doubt with no mark is ignored" {
  (more, doubtful) = each(("", List<Int>()), (`, "doubts": [303, 200, 1600, 303]`, [303]))
  text = `{"label": {"site": "halcyon", "number": 1}, "marks": [126, 303, 1600]MORE}`
  entry = json.decode<Entry>(text.replace("MORE", more))
  marks = entry.marks_on(drill(entry.label))
  expect marks.depths == [126, 303] and marks.doubtful() == doubtful
}
