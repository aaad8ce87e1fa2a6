// The choices that the editor agrees with the printer.

// The paper's size is in millimeters, and that of the block of text on it is in points.
pub table Trim | label: Str   | width: Int | height: Int | text_width: Int | text_height: Int {
  pocket       | "11 × 17 cm" | 110        | 170         | 238             | 380
  classic      | "14 × 20 cm" | 140        | 200         | 298             | 448
  large        | "15 × 23 cm" | 150        | 230         | 320             | 520
}

// A type size is counted in half points, so 21 is 10½ pt.
pub type TypeSize = Int where 18 <= it <= 26

pub const type_sizes: List<TypeSize> = [18, 19, 20, 21, 22, 23, 24, 25, 26]

pub table Signature | pages: Int {
  of_4              | 4
  of_8              | 8
  of_16             | 16
  of_32             | 32
}

pub type SignatureCount = Int where 1 <= it <= 99, "Enter from 1 to 99 signatures."
pub type ForewordPages = Int where 0 <= it <= 20, "Enter from 0 to 20 pages."

pub data Format {
  trim: Trim = :classic,
  type_size: TypeSize = 22,
  signature: Signature = :of_16,
  signatures: SignatureCount = 6,
  foreword_pages: ForewordPages = 0,
  starts_on_right: Bool = true,
}

// The number of pages that the workshop can afford.
pub fn Format.budget(self) -> Int { @signatures * @signature.pages }

pub fn points(size: TypeSize) -> Text {
  if size % 2 == 0 { "{size / 2} pt" } else { "{size / 2}½ pt" }
}
