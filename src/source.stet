// A file of the contract, and quotations from it.

// Lines are counted ahead of time at every multiple of this many bytes.
const stride = 256

pub type Source { pub readonly name: Text, pub readonly text: Text, breaks_before: List<Size> }
  claim @breaks_before.size == @text.size / stride + 1
  claim every i in 0..@breaks_before.size { @breaks_before[i] == breaks(@text.bytes[..i * stride]) }

// Words as a file has them, and the line that they begin on. Only this module can make one.
pub type Quote { pub readonly file: Text, pub readonly line: Int, pub readonly words: Text }

spec fn breaks(bytes: [u8]) -> Int { bytes.count(byte => byte == '\n') }

pub fn Source.new(name: Str, take text: Text) -> Source {
  claim result.name == name and result.text == old text

  var breaks_before: List<Size> = [0]
  for i in 0..text.size / stride {
    piece = text.bytes[i * stride..(i + 1) * stride]
    breaks_before.push(breaks_before[i] + piece.count(byte => byte == '\n'))
  }

  Source { name, text, breaks_before }
}

// Returns the line that a byte is on, counting from 1.
pub fn Source.line_at(self, offset: Size) -> Int {
  require offset <= @text.size
  claim result == 1 + breaks(@text.bytes[..offset])

  nearest = offset / stride
  1 + @breaks_before[nearest] + @text.bytes[nearest * stride..offset].count(byte => byte == '\n')
}

pub fn Source.quote(self, start: Size, end: Size) -> Quote {
  require start <= end <= @text.size
  claim result.file == @name
  claim result.words.bytes == @text.bytes[start..end]
  claim result.line == 1 + breaks(@text.bytes[..start])

  Quote { file: @name, line: @line_at(start), words: @text[start..end] }
}

test "a quote has the exact words, and the line that they begin on" {
  quote = Source("a.txt", "one\r\n\ntwo “Café\nFee”").quote(10, 25)
  expect quote.file == "a.txt" and quote.line == 3 and quote.words == "“Café\nFee”"
}

test "lines are counted through a long file" {
  source = Source("a.txt", "ab\n".repeat(512))
  for offset in 0..=1536 { expect source.line_at(offset) == offset / 3 + 1 }
}
