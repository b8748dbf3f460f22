// What a mentor writes. A form shows the message that follows each `where`.

pub type CropName = Text
  where not it.is_blank() and it.char_count() <= 60, "Enter a name of up to 60 characters."

pub type Advice = Text where it.char_count() <= 2_000, "Keep this to 2,000 characters."

// What a crop is grown for, which decides how it's drawn.
pub table CropKind | label: Str {
  pods             | "Beans and peas"
  leaves           | "Leaves and herbs"
  roots            | "Roots"
  fruit            | "Fruiting plants"
  flowers          | "Flowers"
}

pub data CropDetails { name: CropName, kind: CropKind = :pods, about: Advice }
