// The dozen imaginary countries that come to every summit.
pub table Delegation | title: Str {
  arvenia            | "Arvenia"
  borduk             | "Borduk"
  calmora            | "Calmora"
  drevia             | "Drevia"
  elsmark            | "Elsmark"
  fenwald            | "Fenwald"
  galdor             | "Galdor"
  hesper             | "Hesper"
  ixmoor             | "Ixmoor"
  jorvia             | "Jorvia"
  kestany            | "Kestany"
  lirrin             | "Lirrin"
}
