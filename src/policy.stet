// How cautiously an engineer wants a migration rolled out across the tenants.
import json { Json }
import ./names { Name }

pub type TenantCount = Int where it >= 1
pub type Wave = List<Name> where not it.is_empty(), "can't be empty"
pub type Waves = List<Wave> where positions_in(it) is not none, "can't list a tenant twice"

// Returns the position of each tenant's wave, or none if a tenant is listed twice.
pub fn positions_in(waves: [Wave]) -> Map<Text, Int>? {
  claim if result is some(found) {
    every name: Text { found.get(name) == position_in(waves, name) }
  }

  var positions = Map<Text, Int>()
  for position, wave in waves {
    for done, tenant in wave {
      invariant every name: Text {
        positions.get(name)
          == (position_in(waves[..position], name)
            else if is_in_wave(wave[..done], name) { some(position) } else { none })
      }

      if positions.has(tenant) { return none }
      positions[tenant] = position
    }
  }

  positions
}

pub spec fn position_in(waves: [Wave], tenant: Str) -> Int? {
  waves.find_where(wave => is_in_wave(wave, tenant))
}

spec fn is_in_wave(wave: [Name], tenant: Str) -> Bool {
  any listed in wave { listed == tenant }
}

// A field that's left out restricts nothing.
pub data Policy is Json {
  waves: Waves? = none,
  max_copying: TenantCount? = none,
  halt_at_mismatches: TenantCount? = none,
  approve_drops: Bool? = none,
}

// Why a policy makes a tenant wait.
pub type Delay = halt | earlier_wave | copy_slot | approval
