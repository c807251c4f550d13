// The signs that a cleaning has harmed the paint. Every kind counts the same.
pub table Harm | label: Str {
  pigment_loss | "Pigment lifted"
  color_change | "Color changed"
  blanching    | "Blanching"
  gloss_change | "Gloss changed"
  softening    | "Softening or swelling"
  flaking      | "Flaking or cracking"
  salts        | "Salts drawn out"
  other        | "Other harm"
}
