// Saves, loads, cuts and adds to layers in any order, beside a plain version that's written from
// README.md and NOTES.md. There a layer is a list of entries. Saving or loading it just copies the
// list, and a cut shortens it.
import interner { Base, ForeignSymbol, Layer, SizeOutOfRange, Symbol, Translation }
import ./helpers { base_of, merged_with, rejection_of, reloaded }

type Word = a | b | c | d | e
type CutSize = Int where 0 <= it <= 6
type Action = keep(Word) | scratch(Word) | save | load | cut(CutSize)
data Step { pick: u8, action: Action }
type Steps = List<Step> where it.size <= 40

// `step` is the one that first interned the word, and stands for its symbol.
data Entry { step: Int, word: Text, is_kept: Bool }

fn expect_entries(
  layer: Layer,
  entries: [Entry],
  symbols: Map<Int, Symbol>,
  translation: Translation,
  merged: Base,
) {
  expect layer.size() == 1 + entries.size
  for word in Word.all {
    index = entries.find_where(entry => entry.word == word.name)
    expect layer.find(word.name).map(symbol => Int(symbol.number) - 1) == index
  }

  for step, symbol in symbols {
    if entries.first_where(entry => entry.step == step) is some(entry) {
      expect layer.text(symbol) == entry.word and layer.find(entry.word) == symbol
      expected = if entry.is_kept { merged.find(entry.word) } else { none }
      expect translation.translate(symbol) == expected
    } else {
      reason = rejection_of(symbol.number)
      expect layer.word(symbol) fails ForeignSymbol(error) and "{error}" == reason
      expect translation.translate(symbol) fails ForeignSymbol(error) and "{error}" == reason
    }
  }
}

test "a tree of saved, loaded and cut layers agrees with copied lists" (steps: Steps) {
  base = base_of("if")
  var layers: List<Layer> = [base.new_layer()], models: List<List<Entry>> = [[]]
  var saves: List<(List<u8>, List<Entry>)> = [(layers[0].save(), [])]
  var symbols = Map<Int, Symbol>()
  for at, step in steps {
    job = layers.size - 1 - step.pick % layers.size
    match step.action {
      :keep(word) | :scratch(word) => {
        is_kept = step.action is :keep(_)
        edit layer = layers[job]
        symbol = if is_kept { layer.intern(word.name) } else { layer.intern_temporary(word.name) }
        if edit models[job].first_where(entry => entry.word == word.name) is some(entry) {
          expect symbols.get(entry.step) == symbol
          if is_kept { entry.is_kept = true }
        } else {
          models[job].push(Entry { step: at, word: "{word.name}", is_kept })
          symbols[at] = symbol
        }
      }
      :save => saves.push((layers[job].save(), models[job]))
      :load => {
        (saved, model) = saves[saves.size - 1 - step.pick % saves.size]
        layers.push(reloaded(base).load_layer(saved))
        models.push(model)
      }
      :cut(size) => {
        if 1 <= size <= 1 + models[job].size {
          layers[job].cut_back(size)
          models[job].truncate(size - 1)
        } else {
          expect layers[job].cut_back(size) fails SizeOutOfRange { .. }
        }
      }
    }
  }

  merged = base.merge(layers)
  kept = models.flat_map(entries => entries.filter(entry => entry.is_kept)).map(entry => entry.word)
  expect merged.base.save() == merged_with(base, kept.join(" ")).save()
  for job, layer in layers {
    expect_entries(layer, models[job], symbols, merged.translations[job], merged.base)
  }
}
