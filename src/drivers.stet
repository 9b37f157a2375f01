// Tells the drivers' own business from hers. The whole program is analyzed either way.
import ./analysis { Analysis }
import ./syntax { ScopeId }

pub type Drivers { modules: Set<ScopeId> }

// Is given the scopes of the drivers' files. Returns none if there aren't any.
pub fn Drivers.of(modules: Set<ScopeId>) -> Drivers? {
  if modules.is_empty() { return none }
  Drivers { modules }
}

pub fn Drivers.has(self, scope: ScopeId, analysis: Analysis) -> Bool {
  @modules.has(analysis.program.file_of(scope).module)
}
