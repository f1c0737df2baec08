import ./contract { Contract }
import ./source { Source }

// The files are named a, b, c and so on.
pub fn file_name(index: Int) -> Text { "{Char(u8('a' + index))}" }

pub fn contract_of(texts: [Str]) -> Contract {
  Contract(List.filled_by(texts.size, i => Source(file_name(i), texts[i])))
}
