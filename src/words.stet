// Reads one line of an arena file, a word at a time.
import unicode

// A mistake in an arena file, worded for the pupil who made it.
pub data Mistake { line: Int, message: Text }

pub type Words { pub readonly line: Int, words: List<Str>, at: Size }

// A comment runs from // to the end of the line.
pub fn Words.new(line: Int, text: Str) -> Words {
  (code, _) = text.cut_text("//")
  Words { line, words: code.words().list(), at: 0 }
}

pub fn Words.mistake(self, message: Str) -> Mistake { Mistake { line: @line, message } }
pub fn Words.is_done(self) -> Bool { @at == @words.size }

fn Words.expected(self, wanted: Str) -> Mistake {
  word = @words.get(@at) else return @mistake("expected {wanted} at the end of the line")
  @mistake("expected {wanted}, but found '{word}'")
}

pub fn Words.second(self) -> Str? { @words.get(1) }

// Passes over the next word if it's this one.
pub fn Words.accept(edit self, word: Str) -> Bool {
  is_next = @words.get(@at) == word
  if is_next { @at += 1 }
  is_next
}

pub fn Words.demand(edit self, word: Str) {
  if not @accept(word) { fail @expected("'{word}'") }
}

pub fn Words.finish(self) {
  if not @is_done() { fail @expected("the end of the line") }
}

// Returns what `read` makes of the next word. `wanted` describes the words that it accepts.
pub fn Words.next<T: Owned>(edit self, wanted: Str, read: fn(Str) -> T?) -> T {
  word = @words.get(@at) else fail @expected(wanted)
  value = read(word) else fail @expected(wanted)
  @at += 1
  value
}

pub fn Words.number(edit self, what: Str, low: Int, high: Int) -> Int {
  @next("{what} from {low} to {high}", word => {
    number = try word.to_int()
    if low <= number <= high { number } else { none }
  })
}

pub fn Words.name(edit self) -> Text {
  @next<Text>("a name of letters, digits and _ that starts with a letter", word => {
    if is_name(word) { word } else { none }
  })
}

// A name can't hold a comma or start a formula, so it's safe in a spreadsheet's cell.
fn is_name(word: Str) -> Bool {
  letters = word.char_list()
  unicode.is_letter(letters[0]) and letters.all(c => unicode.is_letter(c) or c is '0'..='9' | '_')
}
