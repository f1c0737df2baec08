import ./contract { Contract }
import ./source { Source }

// The files are named a, b, c and so on.
pub fn contract_of(texts: [Str]) -> Contract {
  Contract(List.filled_by(texts.size, i => Source("{Char(u8('a' + i))}", texts[i])))
}
