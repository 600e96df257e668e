// How cautiously an engineer wants a migration rolled out across the tenants.
import json { Json }

pub type TenantCount = Int where it >= 1

// A field that's left out restricts nothing.
pub data Policy is Json {
  max_copying: TenantCount? = none,
  halt_at_mismatches: TenantCount? = none,
  approve_drops: Bool? = none,
}

// Why a policy makes a tenant wait.
pub type Delay = halt | copy_slot | approval
