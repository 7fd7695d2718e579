// What a description means once it has been parsed, one spot at a time. None of this is compiled.
part of reading

import ./parts { Column, Row }

// The halves that a tree's fractions are taken of, largest first, and the sections that it lies in.
spec data Setting { rows: List<Row>, columns: List<Column>, sections: List<Section> }

spec fn Setting.narrowed_to(self, part: Part) -> Setting {
  Setting { ..self, rows: @rows + part.rows, columns: @columns + part.columns }
}

spec fn describes(tree: Tree, setting: Setting, section: Section, spot: Spot) -> Bool {
  match tree {
    :part(part) => {
      Setting { rows, columns, sections } = setting.narrowed_to(part)
      sections.has(section) and spot.is_in(rows, columns)
    }
    :thereof(_) => false
    :inside(inner, part) => describes(inner, setting.narrowed_to(part), section, spot)
    :placed(inner, sections) => describes(inner, Setting { ..setting, sections }, section, spot)
    :overlapping(inner, _) => describes(inner, setting, section, spot)
    :several(trees) => any each in trees { describes(each, setting, section, spot) }
    :except(base, exceptions) => {
      of_base = Setting { ..setting, sections: base.only_place() else setting.sections }
      describes(base, setting, section, spot)
        and not any exception in exceptions { describes(exception, of_base, section, spot) }
    }
  }
}

// Whether every exception in the tree, at any depth, fits the land that it's taken from.
spec fn exceptions_fit(tree: Tree, setting: Setting) -> Bool {
  match tree {
    :part(_) | :thereof(_) => true
    :inside(inner, part) => exceptions_fit(inner, setting.narrowed_to(part))
    :placed(inner, sections) => exceptions_fit(inner, Setting { ..setting, sections })
    :overlapping(inner, _) => exceptions_fit(inner, setting)
    :several(trees) => every each in trees { exceptions_fit(each, setting) }
    :except(base, exceptions) => {
      of_base = Setting { ..setting, sections: base.only_place() else setting.sections }
      exceptions_fit(base, setting) and every at, exception in exceptions {
        exceptions_fit(exception, of_base) and fits(exception, base, exceptions[..at], setting)
      }
    }
  }
}

// Whether an exception lies inside what the earlier ones leave of the base, and leaves some of it.
spec fn fits(exception: Tree, base: Tree, earlier: [Tree], setting: Setting) -> Bool {
  of_base = Setting { ..setting, sections: base.only_place() else setting.sections }
  every section: Section {
    every spot: Spot {
      if describes(exception, of_base, section, spot) {
        describes(base, setting, section, spot)
          and not any each in earlier { describes(each, of_base, section, spot) }
      }
    }
  }
    and any section: Section {
      any spot: Spot {
        describes(base, setting, section, spot)
          and not describes(exception, of_base, section, spot)
          and not any each in earlier { describes(each, of_base, section, spot) }
      }
    }
}
