// Turns a description into the land that it describes.
part meaning

import ./grammar { Tree }
import ./land { Land, Section }
import ./parts { Part }
import ./periods
import ./problems { Problem }
import ./shapes { Shape, Spot }
import ./tokens
import ./townships

// This bounds the work that one description can cause. It's enough for 2,800 quarter-quarters.
const max_squares = 20_000

pub fn read_description(description: Str) -> Land {
  located = townships.locate_sections(tokens.tokenize(description))
  periods.refuse_exception_across_doubtful_period(located)
  tree = grammar.parse(located)
  var squares_left = max_squares
  evaluate(tree, Part {}, [], edit squares_left)
}

pub type Reading = readable(Land) | unreadable(Problem)

pub fn Reading.of_text(description: Str) -> Reading {
  Reading.readable(read_description(description)) catch problem { Reading.unreadable(problem) }
}

// The tree's fractions are taken of the part `outer`, in each of `sections`.
fn evaluate(tree: Tree, outer: Part, sections: [Section], edit squares_left: Int) -> Land {
  spec setting = Setting { rows: outer.rows, columns: outer.columns, sections }
  claim if succeeds {
    every section: Section {
      every spot: Spot {
        result.covers(section, spot) == describes(tree, setting, section, spot)
      }
    }
  }

  // No exception goes unchecked.
  claim if succeeds { exceptions_fit(tree, setting) }

  match tree {
    :part(part) => land_of_part(part.within(outer), sections, edit squares_left)
    :thereof(_) => fail Problem.ambiguous
    :inside(inner, part) => evaluate(inner, part.within(outer), sections, edit squares_left)
    :placed(inner, named) => evaluate(inner, outer, named, edit squares_left)
    :overlapping(inner, part) => {
      found = evaluate(inner, outer, sections, edit squares_left)
      if found.shapes.all((_, shape) => shape.coverage_of(part.within(outer)) is :empty) {
        fail Problem.ambiguous
      }

      found
    }
    :several(trees) => {
      var total = Land()
      for done, each in trees {
        invariant every section: Section {
          every spot: Spot {
            total.covers(section, spot)
              == any at in 0..done { describes(trees[at], setting, section, spot) }
          }
        }

        total.add_all(evaluate(each, outer, sections, edit squares_left))
      }

      total
    }
    :except(base, exceptions) => {
      var left = evaluate(base, outer, sections, edit squares_left)
      base_sections = base.only_place() else copy sections
      spec of_base = Setting { ..setting, sections: base_sections }
      for done, exception in exceptions {
        invariant every section: Section {
          every spot: Spot {
            left.covers(section, spot)
              == (describes(base, setting, section, spot)
                and not any at in 0..done { describes(exceptions[at], of_base, section, spot) })
          }
        }

        invariant every at in 0..done {
          exceptions_fit(exceptions[at], of_base)
            and fits(exceptions[at], base, exceptions[..at], setting)
        }

        apply_exception(edit left, evaluate(exception, outer, base_sections, edit squares_left))
      }

      left
    }
  }
}

// An exception that reaches outside the land, or takes all of it, was probably meant another way,
// as in "SE1/4 except the N1/2".
fn apply_exception(edit left: Land, excepted: Land) {
  claim succeeds
    == (every section: Section {
      every spot: Spot {
        if excepted.covers(section, spot) { (old left).covers(section, spot) }
      }
    }
      and any section: Section {
        any spot: Spot {
          (old left).covers(section, spot) and not excepted.covers(section, spot)
        }
      })

  claim if succeeds {
    every section: Section {
      every spot: Spot {
        left.covers(section, spot)
          == ((old left).covers(section, spot) and not excepted.covers(section, spot))
      }
    }
  }

  if not excepted.is_within(left) { fail Problem.bad_exception }
  left.remove_all(excepted)
  if left.is_empty() { fail Problem.bad_exception }
}

fn land_of_part(part: Part, sections: [Section], edit squares_left: Int) -> Land {
  claim if succeeds {
    every section: Section {
      every spot: Spot {
        result.covers(section, spot)
          == (sections.has(section) and spot.is_in(part.rows, part.columns))
      }
    }
  }

  if sections.is_empty() { fail Problem.no_section }
  if part.is_too_fine() { fail Problem.too_fine }

  shape = Shape.of_part(part)
  squares_left -= shape.squares() * sections.size
  if squares_left < 0 { fail Problem.too_complex }

  var total = Land()
  for section in sections { total.add(section, shape) }
  total
}
