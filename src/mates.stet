// Chooses the candidates that are least related to a plant.
import ./fraction { Fraction }
import ./genetics
import ./name { Name }
import ./ratio { Ratio }
import ./records { Records }
import ./relatedness
import ./selection { Selection }

const max_one_at_a_time = 10

pub data Mate { name: Name, kinship: Fraction }

// The two methods give the same answers, at different costs.
pub type Method =
  | one_at_a_time  // Each candidate costs what the `kinship` command would.
  | all_at_once    // One pass covers every plant, but has to hold all of their numbers.

// `traced` has the plants whose ancestors the method traces, so that the pedigree can be put in an
// order that suits them.
pub data Strategy { method: Method, traced: List<Name> }

pub fn choose_strategy(plant: Name, candidates: Selection<Name>) -> Strategy {
  if candidates is :only(names) {
    others = others_by_name(plant, names)
    if others.size <= max_one_at_a_time {
      return Strategy { method: :one_at_a_time, traced: others + [plant] }
    }
  }

  Strategy { method: :all_at_once, traced: [plant] }
}

// Returns the `top` candidates that have the lowest kinship with `plant`, lowest first. Ties go by
// name, so that the order of the file's rows doesn't decide who's listed.
pub fn least_related(
  listed: Records,
  plant: Name,
  candidates: [Name],
  top: Size,
  method: Method,
) -> List<Mate> {
  require listed.plants.has(plant), candidates.all(name => listed.plants.has(name))
  claim never panics except ["deep recursion"]
  claim terminates

  // Each is a candidate other than the plant, with its exact kinship.
  claim every mate in result {
    candidates.has(mate.name)
      and mate.name != plant
      and mate.kinship.value().equals(kinship(listed, plant, mate.name))
  }

  // They're in order, and none is listed twice.
  claim every later in 0..result.size {
    every earlier in 0..later {
      ranks_before(listed, plant, result[earlier].name, result[later].name)
    }
  }

  claim result.all_distinct(mate => mate.name)

  // A candidate is left out only if the list is full of ones that rank before it.
  claim result.size <= top
  claim every name in candidates {
    name == plant
      or result.any(mate => mate.name == name)
      or (result.size == top
        and every mate in result { ranks_before(listed, plant, mate.name, name) })
  }

  // A less related candidate is never passed over.
  claim every name in candidates {
    every mate in result {
      if name != plant
          and kinship(listed, plant, name).is_below(kinship(listed, plant, mate.name)) {
        result.any(other => other.name == name)
      }
    }
  }

  var (ranked, kinships) = find_kinships(listed, plant, others_by_name(plant, candidates), method)
  sort_by_kinship(edit ranked, kinships)
  prove every later in 0..ranked.size {
    every earlier in 0..later {
      ranks_before(listed, plant, ranked[earlier].name, ranked[later].name)
    }
  } by {
    (a, b) = (ranked[earlier], ranked[later])
    (with_a, with_b) = (kinship(listed, plant, a.name), kinship(listed, plant, b.name))
    ratio.order_of_equals(kinships[a.slot].value(), kinships[b.slot].value(), with_a, with_b)
  }

  prove every name in candidates { name == plant or ranked.any(each => each.name == name) }
  ranked.first_items(top).map(each => Mate { name: each.name, kinship: kinships[each.slot] })
}

fn others_by_name(plant: Name, candidates: [Name]) -> List<Name> {
  claim every name: Name { result.has(name) == (candidates.has(name) and name != plant) }
  claim result.strictly_sorted((a, b) => a < b)

  var names = candidates.filter(name => name != plant)
  names.sort()
  names.dedup()
  names
}

// `slot` is where the candidate's kinship is, in a list that's kept beside it. Copying a deep
// line's fractions into their candidates would double the memory that they take.
type Candidate { name: Name, slot: Size }

// Returns a Candidate for each name, and the kinships with `plant` that they point into.
fn find_kinships(
  listed: Records,
  plant: Name,
  take names: List<Name>,
  method: Method,
) -> (List<Candidate>, List<Fraction>) {
  proved require listed.plants.has(plant), names.all(name => listed.plants.has(name))
  claim result.0.size == old names.size
  claim every at, each in result.0 {
    each.name == (old names)[at]
      and each.slot < result.1.size
      and result.1[each.slot].value().equals(kinship(listed, plant, each.name))
  }

  own = listed.plants[plant]
  match method {
    :one_at_a_time => (
      List.filled_by(names.size, at => Candidate { name: names[at], slot: at }),
      names.map(name => relatedness.kinship(listed.tree, own, listed.plants[name])),
    )
    :all_at_once => {
      candidates = names.map(name => Candidate { name, slot: listed.plants[name] })
      drop(names)  // There may be as many as there are plants, and the pass needs the memory.
      (candidates, relatedness.kinship_with_all(listed.tree, own))
    }
  }
}

// The sort is stable, so candidates that tie stay in order of name.
fn sort_by_kinship(edit ranked: List<Candidate>, kinships: [Fraction]) {
  proved require ranked.strictly_sorted((a, b) => a.name < b.name)
  proved require every each in ranked { each.slot < kinships.size }
  claim is_permutation(ranked, old ranked)
  claim every later, b in ranked {
    every a in ranked[..later] {
      (with_a, with_b) = (kinships[a.slot].value(), kinships[b.slot].value())
      with_a.is_below(with_b) or (not with_b.is_below(with_a) and a.name < b.name)
    }
  }

  prove every a in ranked {
    every b in ranked {
      every c in ranked {
        not is_lower(kinships, a, c) or is_lower(kinships, a, b) or is_lower(kinships, b, c)
      }
    }
  } by {
    ratio.order_is_weak(
      kinships[a.slot].value(),
      kinships[b.slot].value(),
      kinships[c.slot].value(),
    )
  }

  prove every a in ranked {
    every b in ranked { not (is_lower(kinships, a, b) and is_lower(kinships, b, a)) }
  }

  prove is_strict_weak_order(ranked, (a, b) => is_lower(kinships, a, b))
  ranked.sort_with((a, b) => is_lower(kinships, a, b))
  prove ranked.sorted((a, b) => is_lower(kinships, a, b))
}

fn is_lower(kinships: [Fraction], a: Candidate, b: Candidate) -> Bool {
  require a.slot < kinships.size, b.slot < kinships.size
  claim result == kinships[a.slot].value().is_below(kinships[b.slot].value())

  kinships[a.slot].is_below(kinships[b.slot])
}

spec fn kinship(listed: Records, plant: Name, other: Name) -> Ratio {
  require listed.plants.has(plant), listed.plants.has(other)

  genetics.kinship(listed.tree, listed.plants[plant], listed.plants[other])
}

// Whether `a` is less related to the plant than `b` is, or ties with it and has the earlier name.
spec fn ranks_before(listed: Records, plant: Name, a: Name, b: Name) -> Bool {
  require listed.plants.has(plant), listed.plants.has(a), listed.plants.has(b)

  (with_a, with_b) = (kinship(listed, plant, a), kinship(listed, plant, b))
  with_a.is_below(with_b) or (with_a.equals(with_b) and a < b)
}
