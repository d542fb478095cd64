// The office's systems, and how they rely on each other.
import json { Json }
import ./brief { depends_on }

// They're listed in an order in which they can be restored.
pub table System | label: Str {
  power          | "Power"
  network        | "Network"
  vault          | "Vault"
  phones         | "Phones"
  logins         | "Logins"
  backups        | "Backups"
  email          | "Email"
  files          | "Files"
  database       | "Database"
  help_desk      | "Help desk"
  payroll        | "Payroll"
  web_shop       | "Web shop"
}

pub System is Json

// The systems that this one is wired to directly.
pub table needs(system: System) -> List<System> {
  :power     => []
  :network   => [:power]
  :vault     => []
  :phones    => [:network]
  :logins    => [:network, :vault]
  :backups   => [:network, :vault]
  :email     => [:logins]
  :files     => [:logins, :backups]
  :database  => [:backups]
  :help_desk => [:phones, :email]
  :payroll   => [:files, :database]
  :web_shop  => [:database]
}

// A system needs only earlier ones, so the wiring has no loops.
claim every system: System { needs(system).all(need => need.number() < system.number()) }

// The part number that's printed beside the system.
pub fn System.number(self) -> Int { Int(self) + 1 }

// Whether this system is `other`, or relies on it through any number of wires.
pub fn System.rests_on(self, other: System) -> Bool {
  claim result == depends_on(self, other)
  claim terminates
  decreases Int(self)

  self == other or needs(self).any(need => need.rests_on(other))
}

// The systems that are lost if this one is, including itself.
pub fn System.fallout(self) -> List<System> { System.all.filter(system => system.rests_on(self)) }

// Names the systems as a sentence would, as in "Power, Network and Vault".
pub fn in_words(systems: [System]) -> Text {
  joined_by_and(systems.map(system => "{system.label}"))
}

pub fn joined_by_and(names: [Text]) -> Text {
  last = names.last() else return ""
  if names.size == 1 { return last }
  "{names[..names.size - 1].join(", ")} and {last}"
}
