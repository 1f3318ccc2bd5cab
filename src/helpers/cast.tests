// Who lives in each house of a test's street, from A on, and what their household is called.
pub const residents: [(Str, Str)] = [
  ("Maya", "The Okafors"), ("Tom", "Tom & Priya"), ("Ruth", "Number 9"), ("Luis", "Casa Herrera"),
  ("Ingrid", "The Lindqvist-Abernathys"), ("Sam", "Corner House"), ("Wei", "The Zhangs"),
  ("Noor", "Noor and the twins"), ("Pat", "The Old Bakery"), ("Kofi", "The Mensahs"),
  ("Jo", "Flat 2B"), ("Eli", "Holly Cottage"),
]

pub fn resident_of(house: Int) -> Text { residents[house].0 }
