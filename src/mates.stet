// Chooses the candidates that are least related to a plant.
import ./fraction { Fraction }
import ./name { Name }
import ./pedigree { Plant }
import ./records { Records }
import ./relatedness

pub data Mate { name: Name, kinship: Fraction }

// Returns the `top` candidates that have the lowest kinship with `plant`, lowest first. Ties go by
// name, so that the order of the file's rows doesn't decide who's listed.
pub fn least_related(listed: Records, plant: Name, candidates: [Name], top: Size) -> List<Mate> {
  require listed.plants.has(plant), candidates.all(name => listed.plants.has(name))

  kinships = relatedness.kinship_with_all(listed.tree, listed.plants[plant])
  var names = candidates.filter(name => name != plant)
  names.sort()
  names.dedup()

  // The sort is stable, which keeps the names in order within a tie.
  var ranked = names.map(name => Candidate { name, plant: listed.plants[name] })
  ranked.sort_with((a, b) => kinships[a.plant].is_below(kinships[b.plant]))
  ranked.first_items(top).map(each => Mate { name: each.name, kinship: kinships[each.plant] })
}

// It has no Fraction, since copying a deep line's would double the memory that they take.
type Candidate { name: Name, plant: Plant }
