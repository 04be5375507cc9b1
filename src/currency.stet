// The currency that a payment is in.
import ./money { Places }
import ./quote

// `other` is a cell such as Euro, which only an old baseline can have. It's a currency of its own.
pub type Currency = unknown | code(Text) | other(Text)

// The cell has already lost the spaces around it.
pub fn Currency.read(cell: Str) -> Currency {
  if cell.is_empty() { return :unknown }
  is_code = cell.size == 3 and cell.bytes.all(byte => byte.is_letter())
  if is_code { :code(cell.upper_ascii()) } else { :other(cell) }
}

// Cells that differ in more than their case are never taken for one currency.
claim every one: Text, other: Text {
  if Currency.read(one) == Currency.read(other) { one.upper_ascii() == other.upper_ascii() }
}

pub fn Currency.places(self) -> Places {
  :code(code) = self else return 2
  match code {
    "BIF" | "CLP" | "DJF" | "GNF" | "ISK" | "JPY" | "KMF" | "KRW" => 0
    "PYG" | "RWF" | "UGX" | "VND" | "VUV" | "XAF" | "XOF" | "XPF" => 0
    "BHD" | "IQD" | "JOD" | "KWD" | "LYD" | "OMR" | "TND" => 3
    else => 2
  }
}

pub fn Currency.shown(self) -> Text {
  match self {
    :unknown => "???"
    :code(code) => code
    :other(cell) => quote.always(cell)
  }
}
