// Parcels and documents in review are indexed by scope, so that neither has to be compared with
// all of the other.
import ./land { Land, Section }

// The sections that have this number, tier and range, where 0 stands for any.
pub data Scope { tier: Int = 0, range: Int = 0, number: Int = 0 }
pub Scope is Ordered

pub fn Scope.of(section: Section) -> Scope {
  Scope { tier: section.township.tier, range: section.township.range, number: section.number }
}

// Returns every scope in use that holds a section, narrowest first. A number is only paired with a
// whole township, or a parcel of many sections would need several times the room in the index.
pub fn Scope.all_around(section: Section) -> [Scope; 6] {
  Scope { tier, range, number } = Scope.of(section)
  [
    Scope { tier, range, number },
    Scope { tier, range },
    Scope { tier },
    Scope { range },
    Scope { number },
    Scope {},
  ]
}

// Returns the narrowest scope in use that holds all of this one.
pub fn Scope.widened(self) -> Scope {
  if @tier != 0 and @range != 0 { return self }
  if @tier != 0 or @range != 0 { Scope { ..self, number: 0 } } else { self }
}

pub spec fn Scope.meets(self, parcel: Land) -> Bool {
  any section: Section {
    parcel.shapes.has(section) and Scope.all_around(section).has(self)
  }
}

pub fn scopes_around(parcel: Land) -> Set<Scope> {
  claim every scope: Scope {
    if scope.meets(parcel) { result.has(scope) }
  }

  var found = Set<Scope>()
  for section, _ in parcel.shapes { found.extend(Scope.all_around(section)) }
  found
}
