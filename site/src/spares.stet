// What each of the sample's systems has to have at hand to be restored, and so what a team is
// tempted to borrow.
import ./drill { Item }
import ./office { System }
import ./sample { Sample, namesake }

pub fn spare_name(system: System, item: Item) -> Text? {
  "{spares(try namesake(system))[Int(item)]}"
}

// Each row has a key, a password, a document and an installer.
table spares(system: Sample) -> [Str; 4] {
  :power     => ["generator key", "UPS password", "start-up sequence", "UPS firmware"]
  :network   => ["switch SSH key", "firewall password", "patching map", "switch firmware"]
  :vault     => ["unseal key", "root passphrase", "unsealing runbook", "vault installer"]
  :phones    => ["license key", "SIP trunk password", "extension list", "PBX image"]
  :logins    => ["signing key", "recovery password", "directory runbook", "server ISO"]
  :backups   => ["encryption key", "console password", "tape catalog", "restore agent"]
  :email     => ["DKIM key", "postmaster password", "DNS record list", "mail server installer"]
  :files     => ["volume key", "NAS password", "list of shares", "storage driver"]
  :database  => ["master key", "DBA password", "recovery runbook", "engine installer"]
  :help_desk => ["API key", "admin password", "on-call list", "ticketing installer"]
  :payroll   => ["bank token", "banking password", "pay run checklist", "payroll installer"]
  :web_shop  => ["TLS key", "registrar password", "deployment guide", "release image"]
}
