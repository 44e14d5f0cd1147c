fn kinds(line: Str) -> Text { tokenize(line).map(token => "{token.kind.name}").join(" ") }

fn texts(line: Str) -> List<Text> { tokenize(line).map(token => token.text) }

expect kinds("D4: 9–G") == "drop number colon number through ground"
expect kinds("7TH Floor - all, please!") == "number floor pause everything comma"
expect kinds("Drop\u{a0}#4\troof to 2") == "drop number colon roof through number"
expect kinds("3.5") == "number symbol number"
expect kinds("3..5") == "number symbol number"
expect kinds("Fl.7") == "floor number"
expect texts("• Finch & Rowe’s CAFÉ") == ["finch", "and", "rowes", "café"]
expect texts("2) L3") == ["l", "3"]
expect texts("7 (Blind down) # Ask Sam") == ["7", "Blind down", "Ask Sam"]
expect texts("7 (never closed") == ["7", "never closed"]

test "any text can be split" (line: Text) { expect tokenize(line).size <= line.size }
