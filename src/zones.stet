// Cuts the merging tree into pieces, and gathers those into zones.
import ./clustering { Merge, Tree }
import ./leaders { leading_taxa }
import ./percentages { Percentages }

// The samples `start..end`, counting from the top of the core.
pub data Piece { start: Int, end: Int }

// Its pieces run from the top down. If there are several, they're its subzones.
pub data Zone { name: Text, pieces: List<Piece> } where pieces.size > 0

// A core's zones, from the top down, and the tree that they were cut from.
pub data Zoning { tree: Tree, zones: List<Zone> }

// With no `piece_count`, the broken stick chooses one.
pub fn Zoning.new(percentages: Percentages, piece_count: Int?, allows_subzones: Bool) -> Zoning {
  tree = Tree(percentages)
  pieces = cut(tree, piece_count else broken_stick_count(tree))
  Zoning { tree, zones: gather(percentages, pieces, allows_subzones) }
}

pub fn Zone.start(self) -> Int { @pieces[0].start }

pub fn Zone.end(self) -> Int { @pieces[@pieces.size - 1].end }

// Names a piece for the two taxa in the base count that are most abundant in it.
pub fn Piece.name(self, percentages: Percentages) -> Text {
  taxa = leading_taxa(percentages, percentages.spectra[@start..@end])
  taxa.map(taxon => percentages.taxa[taxon].name).join("–")
}

// Whether the pieces follow one another from the first sample to the last, and none is empty.
spec fn divides_core(pieces: [Piece], sample_count: Int) -> Bool {
  pieces.size > 0
    and pieces[0].start == 0
    and pieces[pieces.size - 1].end == sample_count
    and (every piece in pieces { piece.start < piece.end })
    and every i in 1..pieces.size { pieces[i - 1].end == pieces[i].start }
}

// No sample is left out of the pieces, or put in two of them.
pub proof fn each_sample_has_one_piece(pieces: [Piece], sample_count: Int, sample: Int) {
  require divides_core(pieces, sample_count)

  claim pieces.count(piece => piece.start <= sample < piece.end)
    == if 0 <= sample < sample_count { 1 } else { 0 }

  last = pieces.size - 1
  if last > 0 {
    each_sample_has_one_piece(pieces[..last], pieces[last].start, sample)
  }
}

// Follows one sample through these merges, and returns its cluster's position from the top.
spec fn cluster_of(merges: [Merge], sample: Int) -> Int {
  last = merges.last() else return sample
  before = cluster_of(merges[..merges.size - 1], sample)
  if before > last.upper { before - 1 } else { before }
}

// Whether each piece holds only samples that these merges put in the cluster at its position.
spec fn are_clusters(pieces: [Piece], merges: [Merge]) -> Bool {
  every position, piece in pieces {
    every sample in piece.start..piece.end { cluster_of(merges, sample) == position }
  }
}

// Returns the clusters as they were when `piece_count` of them were left, from the top down.
fn cut(tree: Tree, piece_count: Int) -> List<Piece> {
  require 1 <= piece_count <= tree.sample_count()
  claim result.size == piece_count
  claim divides_core(result, tree.sample_count())
  claim are_clusters(result, tree.merges[..tree.sample_count() - piece_count])

  sample_count = tree.sample_count()
  var pieces = List.filled_by(sample_count, i => Piece { start: i, end: i + 1 })
  for step in 0..sample_count - piece_count {
    // The pieces start as single samples, and joining two neighbors leaves no gap or overlap.
    invariant divides_core(pieces, sample_count)
    invariant are_clusters(pieces, tree.merges[..step])

    upper = tree.merges[step].upper
    lower = pieces.remove(upper + 1)
    pieces[upper].end = lower.end
  }

  pieces
}

// Whether the zones' spans divide the core, and each zone's pieces follow one another.
spec fn are_unbroken(zones: [Zone], sample_count: Int) -> Bool {
  divides_core(zones.map(zone => Piece { start: zone.start(), end: zone.end() }), sample_count)
    and every zone in zones {
      every i in 1..zone.pieces.size { zone.pieces[i - 1].end == zone.pieces[i].start }
    }
}

// Makes a zone of each piece, or with subzones, of each run of pieces that share a name. A name
// that comes back after another starts a new zone, since a zone has to be unbroken.
fn gather(percentages: Percentages, pieces: [Piece], allows_subzones: Bool) -> List<Zone> {
  // No piece is lost, changed or moved, and each has its zone's name.
  claim result.flat_map(zone => zone.pieces) == pieces
  claim every zone in result {
    every piece in zone.pieces { piece.name(percentages) == zone.name }
  }

  claim if allows_subzones {
    every i in 1..result.size { result[i - 1].name != result[i].name }
  } else {
    every zone in result { zone.pieces.size == 1 }
  }

  // Whatever the names are, no zone has a gap, or reaches across another.
  claim if pieces.last() is some(last) and divides_core(pieces, last.end) {
    are_unbroken(result, last.end)
  }

  var zones = List<Zone>()
  for done, piece in pieces {
    invariant zones.flat_map(zone => zone.pieces) == pieces[..done]
    invariant zones.is_empty() == (done == 0)
    invariant if done > 0 and divides_core(pieces, pieces[pieces.size - 1].end) {
      are_unbroken(zones, pieces[done - 1].end)
    }

    name = piece.name(percentages)
    if allows_subzones and zones.last()?.name == name {
      zones[zones.size - 1].pieces.push(piece)
    } else {
      zones.push(Zone { name, pieces: [piece] })
    }
  }

  zones
}

// Undoes merges, last first, and sets what each cost against the matching part of a stick that's
// broken at random (Bennett 1996). Returns the number of pieces that's furthest ahead of the stick.
// Stopping at the first merge that falls short would often find one piece where vegetation changes
// and then comes back, since it takes two cuts to show that.
fn broken_stick_count(tree: Tree) -> Int {
  claim 1 <= result <= tree.sample_count()

  part_count = tree.merges.size
  mean_part = tree.total_cost() / F64(part_count)

  // The kth longest of n parts is expected to be 1/k + … + 1/n times the mean.
  var factor = 0.0
  for k in 1..=part_count { factor += 1.0 / F64(k) }

  var lead = 0.0, best_lead = 0.0, best_count = 1
  for k in 1..=part_count {
    if factor <= 1.0 { break }  // Even noise beats the short parts.
    lead += tree.merges[part_count - k].cost - factor * mean_part
    if lead > best_lead {
      best_lead = lead
      best_count = k + 1
    }

    factor -= 1.0 / F64(k)
  }

  best_count
}
