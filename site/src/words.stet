// Wording that several screens share.
import ../../src/roles { Role }

pub table role_title(role: Role) -> Str {
  :restorer    => "Restorer"
  :conservator => "Conservator"
  :head        => "Head conservator"
}

pub table duties(role: Role) -> Str {
  :restorer    => "A restorer tries methods on patches, and records them."
  :conservator => "A conservator also rates patches, and reports harm."
  :head        => "A head conservator also signs off treatments, and manages everyone's accounts."
}
