// Saves and loads a base of a million words, after some awkward ones.
import interner { Base, NotText, Table }
import ./support/rules { ensure }

fn main() {
  var words: List<List<u8>> = [[], [0], [0xff, 0xfe], List.filled(65_537, u8('a'))]
  for n in 0..1_000_000 { words.push("{n}".into_bytes()) }
  var names = Table.new()
  symbols = words.map(word => names.intern(word))
  saved = names.freeze().save()
  ensure(saved.size <= words.sum(word => word.size + 6) + 128, "a word costs at most 6 more bytes")

  base = Base.load(saved)
  ensure(base.size() == words.size, "no word is lost or added")
  for number, symbol in symbols {
    ensure(symbol.number == number and base.find(words[number]) == symbol, "numbers are kept")
    ensure(base.word(symbol) == words[number], "words are kept")
  }

  ensure(
    (base.text(symbols[2]) catch NotText { .. } { "refused" }) == "refused",
    "ff fe isn't text",
  )

  var layer = base.new_layer()
  _ = layer.intern("width")
  ensure(layer.save().size <= 139, "a layer's size doesn't grow with its base")
}
