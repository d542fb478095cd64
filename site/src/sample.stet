// The invented office, which is scored until she enters her own.
import json { Json }
import ./office { Listing, Office, System }

// They're listed in an order in which they can be restored.
pub table Sample | label: Str {
  power          | "Power"
  network        | "Network"
  vault          | "Vault"
  phones         | "Phones"
  logins         | "Logins"
  backups        | "Backups"
  email          | "Email"
  files          | "Files"
  database       | "Database"
  help_desk      | "Help desk"
  payroll        | "Payroll"
  web_shop       | "Web shop"
}

pub Sample is Json

// The systems that this one is wired to directly.
table needs(system: Sample) -> List<Sample> {
  :power     => []
  :network   => [:power]
  :vault     => []
  :phones    => [:network]
  :logins    => [:network, :vault]
  :backups   => [:network, :vault]
  :email     => [:logins]
  :files     => [:logins, :backups]
  :database  => [:backups]
  :help_desk => [:phones, :email]
  :payroll   => [:files, :database]
  :web_shop  => [:database]
}

pub const sample_office = Office.arranged(Sample.all.map(listing)) else panic("it has no loop")

fn listing(system: Sample) -> Listing {
  Listing(system.label, needs(system).map(need => need.system()))
}

pub fn Sample.system(self) -> System { System(@label) }

// The sample's system that has the same name, in whichever office.
pub fn namesake(system: System) -> Sample? { Sample.all.first_where(it => it.system() == system) }
