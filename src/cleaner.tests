fn clean(text: Str) -> Text { clean_all([text])[text] }

test "case, accents and fancy letters don't matter" {
  expect clean("KENCOM") == "kencom"
  expect clean("Gĩthũrai") == "githurai"
  expect clean("Gi\u{303}thu\u{303}rai") == "githurai"
  expect clean("𝐊𝐞𝐧𝐜𝐨𝐦 Ｙａｙａ") == "kencom yaya"
  expect clean("Ken\u{200b}com") == "kencom"
}

test "an apostrophe doesn't split a word" {
  mark = each("'", "’", "‘", "`", "´", "ʼ", "＇")
  expect clean("Ng{mark}ang{mark}a") == "nganga"
}

test "other punctuation does, unless it's between initials" {
  expect clean("  T-Mall,\tYaya.Adams?! 🚐") == "t mall yaya adams"
  expect clean("G.P.O.") == "gpo"
  expect clean("?!") == ""
}

test "a number is a word of its own, in ASCII digits" {
  expect clean("no.46 17B Umoja1") == "no 46 17 b umoja 1"
  expect clean("٤٦ ４６") == "46 46"
}

test "an arrow means to" {
  expect clean("Kencom{each("->", "→", " ➡️ ")}Yaya") == "kencom to yaya"
}

test "cleaning twice changes nothing more" (text: Text) { expect clean(clean(text)) == clean(text) }

test "a name is cleaned just as a request is" (texts: List<Text>) {
  cleaned = clean_all(texts)
  for text in texts { expect cleaned[text] == clean_words(text).join(" ") }
}

test "every style of arrow to the right means to, and no other arrow does" {
  expect clean("Kencom{each("⮕", "⇨", "➝", "➞", "➤", "↦", "⟹", "🡒")}Yaya") == "kencom to yaya"
  expect clean("Kencom{each("↔", "⇄", "⇔", "↑", "↗", "⤴", "⤵")}Yaya") == "kencom yaya"
}

test "just the arrows that point only left mean from, in the whole of Unicode's block of arrows" {
  left = "←↚↜↞↢↤↩↫↼↽⇇⇍⇐⇚⇜⇠⇤⇦⇷⇺⇽".char_list()
  for code in 0x2190..0x2200 {
    arrow = Char.of(u32(code)) else panic("it's a character")
    expect (arrow, clean("a{arrow}b") == "a from b") == (arrow, left.has(arrow))
  }
}

test "so does every other style of arrow to the left" {
  arrow = each("<", "<-", "<==", "＜", "⬅️", "⟵", "⮜", "⥢", "🡐", "🢦", "🮵")
  expect clean("Yaya{arrow}Kencom") == "yaya from kencom"
}

test "no mark that also points another way means from" {
  expect clean("Kencom{each("<->", "<=>", "<>", " < - > ", "⬅️➡️", "→←")}Yaya") == "kencom to yaya"
  expect clean("Kencom{each("⟷", "⥊", "⥑", "⤹", "⮎", "⬑")}Yaya") == "kencom yaya"
  expect not clean("Kencom➪Yaya").contains("from")
  expect clean("<- Kencom -> Yaya") == "from kencom to yaya"
}

test "only the arrows that come straight after a word for from or to are punctuation" {
  expect clean("From: ->> Kencom -> Yaya") == "from kencom to yaya"
  expect clean("Yaya to <- <- Kencom") == "yaya to kencom"
  expect clean("Toronto -> 2 -> from the -> Yaya") == "toronto to 2 to from the to yaya"
}
