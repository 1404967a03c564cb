// Runs generated jobs and merges beside a plain version that's written from SPEC.md. There a base
// is a list of words, and a word's number is its position.
import interner { Base, ForeignSymbol, Layer, Symbol, Table }

const job_count = 3

// With so few words, jobs often share one.
const vocabulary: List<List<u8>> = [[], [0], [0, 0], ['a'], ['a', 0], ['a', 'b'], ['b'], [0xff]]

type Pick = Int where 0 <= it < vocabulary.size
type Job = Int where 0 <= it < job_count
data Call { job: Job, pick: Pick, is_temporary: Bool }

fn Call.word(self) -> List<u8> { vocabulary[@pick] }

fn plain_layer(base: [List<u8>], calls: [Call], job: Int) -> List<List<u8>> {
  var words = copy base
  for call in calls {
    if call.job == job { words.push_unique(call.word()) }
  }

  words
}

fn plain_merge(base: [List<u8>], calls: [Call]) -> List<List<u8>> {
  var added = List<List<u8>>()
  for call in calls {
    if not call.is_temporary and not base.has(call.word()) { added.push_unique(call.word()) }
  }

  base + added.sorted()
}

fn expect_layers(layers: [Layer], model: [List<u8>], calls: [Call], symbols: [Symbol]) {
  for job, layer in layers {
    words = plain_layer(model, calls, job)
    expect layer.size() == words.size
    for word in vocabulary {
      expect layer.find(word).map(symbol => Int(symbol.number)) == words.find(word)
    }

    for i, call in calls {
      if call.job == job or model.has(call.word()) {
        expect layer.word(symbols[i]) == call.word() and layer.find(call.word()) == symbols[i]
      } else {
        expect layer.word(symbols[i]) fails ForeignSymbol { .. }
      }
    }
  }
}

// Makes the calls on new layers, and returns the base that merging them gives.
fn run_round(base: Base, model: [List<u8>], calls: [Call]) -> Base {
  var layers = List.filled_by(job_count, _ => base.new_layer())
  symbols = calls.map(call => {
    edit layer = layers[call.job]
    if call.is_temporary { layer.intern_temporary(call.word()) } else { layer.intern(call.word()) }
  })

  expect_layers(layers, model, calls, symbols)
  merged = base.merge(layers)
  for i, call in calls {
    is_kept = model.has(call.word()) or calls.has(Call { ..call, is_temporary: false })
    expected = if is_kept { merged.base.find(call.word()) } else { none }
    expect merged.translations[call.job].translate(symbols[i]) == expected
    expect merged.translations[call.job].translate_number(symbols[i].number) == expected?.number
  }

  layers.reverse()
  reversed = base.merge(layers).base
  expect vocabulary.all(word => reversed.find(word) == merged.base.find(word))
  merged.base
}

test "rounds of jobs agree with plain lists" (first: Pick?, rounds: List<List<Call>>) {
  var start = Table.new(), model = List<List<u8>>()
  if first is some(pick) {
    _ = start.intern(vocabulary[pick])
    model.push(vocabulary[pick])
  }

  var base = start.freeze()
  for calls in rounds {
    next = run_round(base, model, calls)
    expect model.all(word => next.find(word) == base.find(word))
    (base, model) = (next, plain_merge(model, calls))
    expect base.size() == model.size
    for number, word in model {
      symbol = try base.find(word)
      expect symbol.number == number and base.word(symbol) == word
    }
  }
}
