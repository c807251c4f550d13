// Wording that several screens share.
import ../../src/roles { Role }

pub table role_title(role: Role) -> Str {
  :restorer    => "Restorer"
  :conservator => "Conservator"
  :head        => "Head conservator"
}

pub table duties(role: Role) -> Str {
  :restorer    => "A restorer tries methods on patches, and records them."
  :conservator => "A conservator rates patches and reports harm, and may record them too."
  :head        => "A head conservator does all of the lab's jobs, signs off treatments and manages accounts."
}
