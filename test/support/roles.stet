// The roles that test/processes.sh runs. A line of their input or output is a name and some hex.
import codec
import interner { Base, Layer, Symbol, Table }
import io
import ./rules { ensure }

fn send(name: Str, saved: [u8]) { Console.print("{name} {codec.hex(saved)}") }

fn received(input: Str, name: Str) -> List<u8> {
  [hex] = input.lines().filter_map(line => line.strip_prefix("{name} ")) else panic("not sent once")
  codec.from_hex(hex) else panic("not hex")
}

const first_words = "width tmp1 height"
const second_words = "height area"

fn run_job(base: Base, words: Str) -> Layer {
  var layer = base.new_layer()
  for word in words.words() {
    _ = if word == "tmp1" { layer.intern_temporary(word) } else { layer.intern(word) }
  }

  layer
}

// Does all of the work in one process, for the others to compare with.
fn start() {
  var names = Table.new()
  send("keyword", names.intern("let").save())
  _ = names.intern("if")
  base = names.freeze()
  var layers = [run_job(base, first_words), run_job(base, second_words)]
  merged = base.merge(layers).base
  send("base", base.save())
  send("merged", merged.save())
  send("untranslated", layers[0].intern("width").save())
  send("translated", (merged.find("width") else panic("a merge lost a word")).save())
}

fn read_merged(input: Str) {
  merged = Base.load(received(input, "merged"))
  ensure(merged.size() == 5, "a loaded base has its words")
  ensure(merged.text(Symbol.load(received(input, "keyword"))) == "let", "old symbols are read")
  ensure(merged.text(Symbol.load(received(input, "translated"))) == "width", "so are new ones")
  ensure(not merged.has(Symbol.load(received(input, "untranslated"))), "a layer's is rejected")
  ensure(merged.save() == received(input, "merged"), "a loaded base saves to the same bytes")
}

fn send_job(input: Str, job: Str, words: Str) {
  layer = run_job(Base.load(received(input, "base")), words)
  send(job, layer.save())
  for word in words.words() {
    send("{job}.{word}", (layer.find(word) else panic("a layer lost a word")).save())
  }
}

fn merge_jobs(input: Str) {
  base = Base.load(received(input, "base"))
  var layers = ["first", "second"].map(job => base.load_layer(received(input, job)))
  merged = base.merge(layers)
  layers.reverse()
  for result in [merged.base, base.merge(layers).base] {
    ensure(result.save() == received(input, "merged"), "separate processes give the same base")
  }

  expected: List<(Int, Text, u32?)> = [
    (0, "first.width", 4),
    (0, "first.tmp1", none),
    (0, "first.height", 3),
    (1, "second.height", 3),
    (1, "second.area", 2),
  ]

  for (job, name, number) in expected {
    translated = merged.translations[job].translate(Symbol.load(received(input, name)))
    ensure(translated?.number == number, "{name} is translated")
  }
}

// Plays the role that the program's argument names.
pub fn play() {
  [role] = Env.args() else panic("name one role")
  input = io.read_stdin().utf8_lossy()
  match "{role}" {
    "start" => start()
    "read" => read_merged(input)
    "first" => send_job(input, "first", first_words)
    "second" => send_job(input, "second", second_words)
    "merge" => merge_jobs(input)
    else => panic("unknown role")
  }
}
