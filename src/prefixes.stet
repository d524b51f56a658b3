// The first few entries of some vectors, among which it finds dependencies as they're cut shorter.
//
// An entry can be added to a factorization accurately, but not taken out of one, since a large
// entry would leave more rounding behind than the small ones can bear. So this saves factorizations
// of shorter prefixes, each halfway from the one before to the length that was wanted, and builds
// on the nearest. Cutting d entries down to none then adds each entry at most log2(d) + 1 times.
import ./triangle { Triangle, combination }

// A factorization of the vectors' first `dimension` entries.
type Checkpoint { dimension: Size, coordinates: Triangle }

// The saved checkpoints are in ascending order of dimension.
pub type Prefixes { vectors: List<List<F64>>, saved: List<Checkpoint>, current: Checkpoint }
  claim every vector in @vectors { vector.size >= @current.dimension }
  claim @current.coordinates.size() == @vectors.size
  claim if @saved.is_empty() { @current.dimension == 0 } else { @saved[0].dimension == 0 }
  claim every i, checkpoint in @saved {
    checkpoint.coordinates.size() == @vectors.size
      and checkpoint.dimension < @current.dimension
      and every j in 0..i { @saved[j].dimension < checkpoint.dimension }
  }

pub fn Prefixes.new(take vectors: List<List<F64>>, dimension: Size) -> Prefixes {
  require vectors.all(vector => vector.size >= dimension)

  claim result.size() == (old vectors).size and result.dimension() == dimension

  current = Checkpoint { dimension: 0, coordinates: Triangle.zero(vectors.size) }
  var prefixes = Prefixes { vectors, saved: [], current }
  prefixes.lengthen_to(dimension)
  prefixes
}

pub fn Prefixes.size(self) -> Size { @vectors.size }

pub fn Prefixes.dimension(self) -> Size { @current.dimension }

// Returns coefficients that make the first few prefixes cancel, or none if they're all independent.
pub fn Prefixes.first_dependency(self) -> List<F64>? {
  @current.coordinates.first_dependency(@dimension())
}

// Cuts the last entry off each prefix.
pub fn Prefixes.shorten(edit self) {
  require @dimension() > 0

  claim @size() == (old self).size() and @dimension() == (old self).dimension() - 1

  wanted = @dimension() - 1
  @current = @saved.remove(@saved.size - 1)
  @lengthen_to(wanted)
}

fn Prefixes.lengthen_to(edit self, wanted: Size) {
  require wanted >= @dimension() and @vectors.all(vector => vector.size >= wanted)

  claim @size() == (old self).size() and @dimension() == wanted

  while @current.dimension < wanted {
    decreases wanted - @current.dimension

    halfway = (@current.dimension + wanted + 1) / 2
    @saved.push(@current)
    for entry in @current.dimension..halfway {
      @current.coordinates.add_dimension(@vectors.map(vector => vector[entry]))
    }

    @current.dimension = halfway
  }
}

// Inserts a combination of the vectors, which has a coefficient for each of them.
pub fn Prefixes.insert(edit self, index: Size, coefficients: [F64]) {
  require index <= @size() and coefficients.size == @size()

  claim @size() == (old self).size() + 1 and @dimension() == (old self).dimension()

  prefix = combination(@vectors, vector => vector[..@dimension()], coefficients, @dimension())
  @vectors.insert(index, prefix)
  @current.coordinates.insert(index, coefficients)
  for edit checkpoint in @saved { checkpoint.coordinates.insert(index, coefficients) }
}

// Removes a vector, and keeps the others in order.
pub fn Prefixes.remove(edit self, index: Size) {
  require index < @size()

  claim @size() == (old self).size() - 1 and @dimension() == (old self).dimension()

  _ = @vectors.remove(index)
  @current.coordinates.remove(index, (_, _) => {})
  for edit checkpoint in @saved {
    checkpoint.coordinates.remove(index, (_, _) => {})
  }
}
